import test_tabs { BrowserTab, TestColor, css, wait }
import ./picture/layout
import ./picture/passage
import ./picture/point { Point }
import ./picture/screens { Promised }
import ./player { gap, has_white_figure, moves, open_game, phone, pixel, tap }
import ./rules/levels

with test_tabs

// Some pixels along the boat's dashed course, between two points of the street.
fn course_colors(tab: BrowserTab, from: Point, to: Point) -> List<TestColor> {
  List.filled_by(6, i => player.color_at(tab, from.toward(to, 0.4 + 0.06 * F64(i))))
}

test "the picture keeps still for someone who asks for less motion" {
  is_calm = each(true, false)
  tab = open_game(is_calm: is_calm)
  wait(3s)
  (from, to) = (gap(0, 2, :left), layout.corner(1, 1))
  before = course_colors(tab, from, to)
  wait(500ms)
  expect (course_colors(tab, from, to) == before) == is_calm
}

fn has_gold_dashes(tab: BrowserTab, from: Point, to: Point) -> Bool {
  course_colors(tab, from, to).any(player.is_gold)
}

test "the figures and the boat's course follow the gap that's being tried" {
  tab = open_game()
  (left, right) = (gap(1, 1, :left), gap(1, 1, :right))
  wait(1s)
  expect has_white_figure(tab, left) and not has_white_figure(tab, right)
  expect not has_gold_dashes(tab, right, layout.corner(2, 2))

  player.point_at(tab, left)
  wait(1s)
  expect has_white_figure(tab, right) and has_gold_dashes(tab, right, layout.corner(2, 2))
}

// The colors within a few pixels of a point of the street.
fn colors_near(tab: BrowserTab, point: Point) -> List<TestColor> {
  at = pixel(tab, point)
  List.filled_by(9, i => {
    tab.color_at(css("canvas"), at.x + 3.0 * F64(i % 3 - 1), at.y + 3.0 * F64(i / 3 - 1))
  })
}

const holding_color = TestColor { r: 247, g: 192, b: 101, a: 255 }
const spilling_color = TestColor { r: 21, g: 96, b: 138, a: 255 }

const lamplight = "/?gutter=home-by-lamplight"

test "on a phone, the leaves of all three dams show" {
  set_time_limit(120s)
  tab = open_game(lamplight, window: phone, pixel_ratio: 2.0, is_calm: true)
  for _ in 0..2 { tap(tab, gap(1, 1, :left)) }
  wait(2s)
  expect moves(tab) == "1"
  for dam in [gap(6, 2, :left), gap(6, 4, :left), gap(8, 4, :left)] {
    colors = colors_near(tab, dam)
    expect not colors.has(holding_color) and colors.count(it => it.r > it.b + 100) >= 3
  }
}

test "on a touch phone, all the leaves that float in Downpour 14 are painted" {
  set_time_limit(120s)
  tab = open_game(
    "/?gutter=downpour-14",
    window: phone,
    pixel_ratio: 2.0,
    has_touch: true,
    is_calm: true,
    frame_rate: 2,
  )
  if each(false, true) { tab.press("f") }
  wait(1s)
  chart = player.chart_of(tab)
  expect chart.start.leaves.count(leaf => leaf is :afloat(_)) == 5
  for number, leaf in chart.start.leaves {
    if leaf is :lodged(_) { continue }
    colors = colors_near(tab, passage.leaf_pose(chart.gutter, chart.start, number).at)
    expect colors.count(it => it.r > it.b + 60) >= 5
  }
}

test "on a wide screen, a spill's figure keeps off the twig on the curb" {
  set_time_limit(120s)
  tab = open_game(lamplight, window: Promised.laptop.window, pixel_ratio: 2.0, is_calm: true)
  player.point_at(tab, gap(1, 1, :left))
  wait(1s)
  expect colors_near(tab, layout.spill_point(1) + Point(-30.0, 0.0)).has(spilling_color)
  twig = passage.twig_pose(levels.all[11].chart().gutter, none)
  for along in [-30.0, 0.0, 30.0] {
    expect not colors_near(tab, twig.at + Point.polar(twig.angle, along)).has(spilling_color)
  }
}

test "on a phone, moss shows beside just the narrow gaps" {
  set_time_limit(240s)
  tab = open_game(lamplight, window: phone, pixel_ratio: 2.0, is_calm: true)
  for _ in 0..2 { tap(tab, gap(1, 1, :left)) }
  wait(2s)
  gutter = levels.all[11].chart().gutter
  for id in gutter.gap_ids() {
    across = layout.gap_direction(gutter, id).across()
    banks = [(0.35, -15.0), (0.35, 15.0), (0.5, -17.0), (0.5, 17.0), (0.65, -15.0), (0.65, 15.0)]
    green = banks.count(((along, aside)) => {
      color = player.color_at(tab, layout.along_gap(gutter, id, along) + across * aside)
      color.g > color.r + 10 and color.g > color.b + 35
    })

    expect (green >= 2) == (gutter.gap(id).width == :narrow)
  }
}
