import test_tabs { BrowserTab, TestColor, css, wait }
import ./narration
import ./picture/passage
import ./picture/screens { Promised }
import ./player { gap, moves, open_game, outlook, phone, pixel, tap, touch, wait_for_ending }
import ./rules/drift { Scene }
import ./rules/levels { Level }

with test_tabs

test "on a phone, one tap tries a gap and a second drops the twig" {
  tab = open_game(window: (360, 740))
  expect not tab.overflows_horizontally(css("html"))
  board = tab.bounding_box(css("canvas"))
  tap(tab, gap(2, 2, :left))
  tap(tab, gap(1, 1, :left))
  expect moves(tab) == "0"
  expect outlook(tab) == "With the twig here, the boat is home in 4 turns. Tap again to drop it."

  // The longer sentence mustn't move the gap out from under the finger.
  expect tab.bounding_box(css("canvas")) == board
  touch(tab, gap(1, 1, :left))
  tab.cancel_touch()
  expect moves(tab) == "0"
  tap(tab, gap(1, 1, :left))
  expect wait_for_ending(tab).starts_with("Safe home! 1 twig move.")
}

test "a press that slides to another gap is no move, and nor is a right click" {
  tab = open_game()
  player.point_at(tab, gap(1, 1, :left))
  tab.pointer_down()
  player.point_at(tab, gap(2, 2, :left))
  tab.pointer_up()
  tab.right_click(css("canvas"))
  expect moves(tab) == "0" and tab.is_disabled("Undo")
}

test "a level can be played by the keyboard alone" {
  tab = open_game()
  tab.press("d")
  expect outlook(tab) == "Left alone, the boat meets a drain in 1 turn."
  tab.press(each("z", "r"))
  for key in ["right", "right", "up"] { tab.press(key) }
  expect outlook(tab) == "With the twig here, the boat is home in 4 turns. Enter drops it."
  tab.press("enter")
  expect wait_for_ending(tab).starts_with("Safe home! 1 twig move.")
  tab.press("enter")
  expect player.level_name(tab) == "2. One Twig, Two Turns"
}

test "keys do nothing to the gutter behind a dialog" {
  tab = open_game()
  tab.click("Gutters")
  tab.press("d")
  tab.press("escape")
  expect tab.is_disabled("Undo")
}

// Some pixels along the boat's dashed course, between two points of the street.
fn course_colors(tab: BrowserTab, from: Point, to: Point) -> List<TestColor> {
  List.filled_by(6, i => player.color_at(tab, from.toward(to, 0.4 + 0.06 * F64(i))))
}

test "the picture keeps still for someone who asks for less motion" {
  is_calm = each(true, false)
  tab = open_game(is_calm: is_calm)
  wait(3s)
  (from, to) = (gap(0, 2, :left), layout.corner(1, 1))
  before = course_colors(tab, from, to)
  wait(500ms)
  expect (course_colors(tab, from, to) == before) == is_calm
}

fn has_white_figure(tab: BrowserTab, middle: Point) -> Bool {
  player.color_at(tab, middle + Point(-7.5, 0.0)).r > 200
}

fn has_gold_dashes(tab: BrowserTab, from: Point, to: Point) -> Bool {
  course_colors(tab, from, to).any(player.is_gold)
}

test "the figures and the boat's course follow the gap that's being tried" {
  tab = open_game()
  (left, right) = (gap(1, 1, :left), gap(1, 1, :right))
  wait(1s)
  expect has_white_figure(tab, left) and not has_white_figure(tab, right)
  expect not has_gold_dashes(tab, right, layout.corner(2, 2))

  player.point_at(tab, left)
  wait(1s)
  expect has_white_figure(tab, right) and has_gold_dashes(tab, right, layout.corner(2, 2))
}

// Makes the canvas as tall as it's wide, to within a pixel, and then `extra` pixels taller.
fn square_off(tab: BrowserTab, width: Int, extra: Int) {
  tab.resize(width, 1000)
  bars = (1000.0 - tab.bounding_box(css("canvas")).height).ceil().to_int_clamped()
  tab.resize(width, width + bars + extra)
}

test "on a square canvas, the twig goes where the pointer is" {
  tab = open_game()
  square_off(tab, 600, 0)
  player.point_at(tab, gap(1, 1, :left))
  wait(1s)
  expect outlook(tab) == "With the twig here, the boat is home in 4 turns."
  expect player.shows_boat(tab, 0, 2) and has_white_figure(tab, gap(1, 1, :right))
}

test "the pointer, the arrows and the picture agree, whatever the canvas's shape" {
  set_time_limit(120s)
  tab = open_game()
  (width, is_flipped) = (each(360, 600, 800, 1100), each(false, true))
  if is_flipped { tab.press("f") }
  (tall_key, wide_key) = if is_flipped { ("right", "down") } else { ("left", "up") }
  for extra in [-250, -150, -100, -1, 0, 1, 150] {
    square_off(tab, width, extra)
    player.point_at(tab, gap(1, 1, :left))
    wait(1s)
    expect outlook(tab) == "With the twig here, the boat is home in 4 turns."
    expect player.shows_boat(tab, 0, 2)

    player.point_at(tab, gap(1, 1, :right))
    tab.press(if player.is_tall(tab) { tall_key } else { wide_key })
    expect outlook(tab) == "With the twig here, the boat is home in 4 turns. Enter drops it."
  }
}

test "a double click on Next gutter starts it with no move spent" {
  tab = open_game()
  player.click_at(tab, gap(1, 1, :left))
  _ = wait_for_ending(tab)
  tab.double_click("Next gutter")
  expect player.level_name(tab) == "2. One Twig, Two Turns" and moves(tab) == "0"
}

// All that the page says, after one click or two on a control that lies over the gutter.
fn after_clicking(control: Str, is_double: Bool, reach: fn(BrowserTab)) -> Text {
  tab = open_game()
  player.open_level(tab, 1)
  reach(tab)
  if is_double { tab.double_click(control) } else { tab.click(control) }
  shown = tab.screen()
  tab.close()
  shown
}

fn check_double_click(control: Str, reach: fn(BrowserTab)) {
  expect after_clicking(control, true, reach) == after_clicking(control, false, reach)
}

test "on the ending's card, a double click does just what a click does" {
  set_time_limit(120s)
  (control, is_won) =
    each(("Next gutter", true), ("Sail again", true), ("Step back", false), ("Fold another", false))
  check_double_click(control, tab => {
    player.click_at(tab, gap(1, 1, if is_won { :left } else { :right }))
    tab.press("d")
    _ = wait_for_ending(tab)
  })
}

test "in a dialog, a double click does just what a click does" {
  set_time_limit(120s)
  (dialog, control) = each(("Rules", "Close"), ("Gutters", "Close"), ("Gutters", "Light Touch"))
  check_double_click(css("dialog button", showing: control), tab => tab.click(dialog))
}

test "a double click on Sail does just what a click does" {
  set_time_limit(120s)
  check_double_click("Sail Shower", tab => tab.click("Gutters"))
}

test "on a gap, a double click takes one turn" {
  tab = open_game()
  player.point_at(tab, gap(2, 4, :left))
  tab.double_click(css("canvas"))
  expect moves(tab) == "1"
    and outlook(tab).starts_with("Left alone, the boat meets a drain in 1 turn.")
}

fn shows_whole_outlook(tab: BrowserTab) -> Bool {
  (room, words) = (tab.bounding_box(css(".outlook")), tab.bounding_box(css(".outlook span")))
  words.width <= room.width and words.height <= room.height
}

test "a tablet shows the whole of a preview, down to how to drop the twig" {
  tab = open_game("/?gutter=breaking-point", window: (768, 1024))
  tap(tab, gap(0, 2, :right))
  expect outlook(tab).ends_with("Tap again to drop it.") and shows_whole_outlook(tab)
}

fn tap_wordiest_gap(tab: BrowserTab, level: Level) {
  chart = level.chart()
  id = chart.gutter.gap_ids().max_by(it => narration.preview(chart.gutter, chart.start, it).size)
    else panic("it has no gaps")

  // In a test, `bounding_box` may wrap the text on a small screen differently from the page itself.
  // So this goes by the size that the page painted.
  wait(500ms)
  canvas = Point(canvas_number(tab, "width"), canvas_number(tab, "height"))
  screen = Screen { canvas, is_tall: player.is_tall(tab) }
  at = player.pixel_for(Camera(chart.gutter, screen), layout.along_gap(chart.gutter, id, 0.5))
  tab.finger_down(css("canvas"), at.x, at.y)
  tab.finger_up()
}

fn canvas_number(tab: BrowserTab, name: Str) -> F64 {
  tab.attribute(css("canvas"), name)?.to_float() else panic("it hasn't been painted")
}

test "each level's wordiest preview fits any screen, and doesn't move the gutter" {
  set_time_limit(120s)
  (width, height) =
    each((320, 568), (390, 800), (667, 375), (740, 360), (720, 900), (1024, 768), (1280, 720))
  tab = open_game(window: (width, height))
  for index, level in levels.all {
    player.open_level(tab, index + 1)
    board = tab.bounding_box(css("canvas"))
    tap_wordiest_gap(tab, level)
    expect outlook(tab).ends_with("Tap again to drop it.") and shows_whole_outlook(tab)
    expect tab.bounding_box(css("canvas")) == board

    footer = tab.bounding_box(css("footer"))
    expect footer.y + footer.height <= F64(height) and not tab.overflows_horizontally(css("html"))
  }
}

// The colors within a few pixels of a point of the street.
fn colors_near(tab: BrowserTab, point: Point) -> List<TestColor> {
  at = pixel(tab, point)
  List.filled_by(9, i => {
    tab.color_at(css("canvas"), at.x + 3.0 * F64(i % 3 - 1), at.y + 3.0 * F64(i / 3 - 1))
  })
}

const holding_color = TestColor { r: 247, g: 192, b: 101, a: 255 }
const spilling_color = TestColor { r: 21, g: 96, b: 138, a: 255 }

const lamplight = "/?gutter=home-by-lamplight"

test "on a phone, the leaves of all three dams show" {
  set_time_limit(120s)
  tab = open_game(lamplight, window: phone, pixel_ratio: 2.0, is_calm: true)
  for _ in 0..2 { tap(tab, gap(1, 1, :left)) }
  wait(2s)
  expect moves(tab) == "1"
  for dam in [gap(6, 2, :left), gap(6, 4, :left), gap(8, 4, :left)] {
    colors = colors_near(tab, dam)
    expect not colors.has(holding_color) and colors.count(it => it.r > it.b + 100) >= 3
  }
}

test "on a touch phone, all the leaves that float in Downpour 14 are painted" {
  set_time_limit(120s)
  tab = open_game(
    "/?gutter=downpour-14",
    window: phone,
    pixel_ratio: 2.0,
    has_touch: true,
    is_calm: true,
    frame_rate: 2,
  )
  if each(false, true) { tab.press("f") }
  wait(1s)
  chart = player.chart_of(tab)
  expect chart.start.leaves.count(leaf => leaf is :afloat(_)) == 5
  for number, leaf in chart.start.leaves {
    if leaf is :lodged(_) { continue }
    colors = colors_near(tab, passage.leaf_pose(chart.gutter, chart.start, number).at)
    expect colors.count(it => it.r > it.b + 60) >= 5
  }
}

test "on a wide screen, a spill's figure keeps off the twig on the curb" {
  set_time_limit(120s)
  tab = open_game(lamplight, window: Promised.laptop.window, pixel_ratio: 2.0, is_calm: true)
  player.point_at(tab, gap(1, 1, :left))
  wait(1s)
  expect colors_near(tab, layout.spill_point(1) + Point(-30.0, 0.0)).has(spilling_color)
  twig = passage.twig_pose(levels.all[11].chart().gutter, none)
  for along in [-30.0, 0.0, 30.0] {
    expect not colors_near(tab, twig.at + Point.polar(twig.angle, along)).has(spilling_color)
  }
}

test "on a phone, moss shows beside just the narrow gaps, and a tap aims at the gap that's touched" {
  set_time_limit(240s)
  tab = open_game(lamplight, window: phone, pixel_ratio: 2.0, is_calm: true)
  for _ in 0..2 { tap(tab, gap(1, 1, :left)) }
  wait(2s)
  chart = levels.all[11].chart()
  gutter = chart.gutter
  scene = Scene { ..chart.start, twig: layout.gap_near(gutter, gap(1, 1, :left)) }.drifted(gutter)
  for id in gutter.gap_ids() {
    across = layout.gap_direction(gutter, id).across()
    banks = [(0.35, -15.0), (0.35, 15.0), (0.5, -17.0), (0.5, 17.0), (0.65, -15.0), (0.65, 15.0)]
    green = banks.count(((along, aside)) => {
      color = player.color_at(tab, layout.along_gap(gutter, id, along) + across * aside)
      color.g > color.r + 10 and color.g > color.b + 35
    })

    expect (green >= 2) == (gutter.gap(id).width == :narrow)
  }

  tab.set_frame_rate(1)
  for id in gutter.gap_ids() {
    tap(tab, layout.along_gap(gutter, id, 0.5))
    expect outlook(tab) == narration.preview(gutter, scene, id) + Device.finger.prompt
  }
}

test "a phone and a laptop leave the gutter the room that its figures were tested in" {
  set_time_limit(120s)
  (least, has_touch) = each(
    (Promised.phone_long_tip, false),
    (Promised.touch_phone_long_tip, true),
    (Promised.laptop, false),
    (Promised.laptop, true),
  )

  // A phone's height has been rounded up to a whole pixel.
  room = least.screen.canvas - Point(0.0, if least.screen.is_tall { 0.5 } else { 0.0 })
  tab = open_game(window: least.window, has_touch: has_touch, frame_rate: 1)
  for number in 0..=levels.all.size {
    if number == 0 { player.sail(tab, "Downpour", 500) } else { player.open_level(tab, number) }
    box = tab.bounding_box(css("canvas"))
    expect box.width == room.x and box.height >= room.y
  }
}
