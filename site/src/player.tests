// What a player does and sees, for the page's tests.
import test_tabs { BrowserTab, TestColor, css, open_blank_tab }
import ./picture/camera { Camera, Screen }
import ./picture/layout
import ./picture/point { Point }
import ./picture/screens { Promised }
import ./rules/drift { Scene }
import ./rules/fork { Side }
import ./rules/gutter { Gutter }
import ./rules/chart { Chart }
import ./rules/level_id
import ./rules/solving { promised_moves, solve }
import ./rules/voyage { Turn }

pub const phone = Promised.phone.window

// Opens the page in a new tab. `window` is 1280 by 800 unless it's given, and `logbook` is what's
// already saved. Every frame has to be painted, so a long test asks for fewer of them.
pub fn open_game(
  address: Str = "/",
  window: (Int, Int)? = none,
  pixel_ratio: F64 = 1.0,
  has_touch: Bool = false,
  is_calm: Bool = false,
  frame_rate: Int = 4,
  logbook: Str? = none,
  browser: Str = "tab",
) -> BrowserTab {
  tab = open_blank_tab(browser: browser)
  if window is some((width, height)) { tab.resize(width, height, pixel_ratio: pixel_ratio) }
  if has_touch { tab.add_touch_screen() }
  if is_calm { tab.set_reduced_motion(true) }
  if logbook is not none { tab.store(:local, "logbook", logbook) }
  tab.visit(address)
  tab.set_frame_rate(frame_rate)
  tab
}

pub fn open_level(tab: BrowserTab, number: Int) {
  tab.click("Gutters")
  tab.click(css(".picker li:nth-child({number}) button"))
}

pub fn sail(tab: BrowserTab, weather: Str, number: Int) {
  tab.click("Gutters")
  tab.type("{weather} number", "{number}")
  tab.click("Sail {weather}")
}

// The logbook of someone who has brought a weather's first gutters home in three moves each.
pub fn logbook_up_to(weather: Str, last: Int) -> Text {
  results = List.filled_by(last, i => "\"{weather} {i + 1}\": 3").join(", ")
  "\{\"fewest_moves\": \{{results}}}"
}

pub fn level_name(tab: BrowserTab) -> Text { tab.texts(css(".level-name"))[0] }

pub fn moves(tab: BrowserTab) -> Text { tab.texts(css(".score dd"))[0] }

pub fn outlook(tab: BrowserTab) -> Text { tab.texts(css(".outlook"))[0] }

// Each weather's results, while Gutters is open.
pub fn tallies(tab: BrowserTab) -> List<Text> { tab.texts(css(".tally")) }

// The middle of the gap that leaves a junction on one side.
pub fn gap(column: Int, lane: Int, side: Side) -> Point {
  layout.corner(column, lane).toward(layout.corner(column + 1, lane + side.lane_step), 0.5)
}

// The gutter that the address names.
pub fn chart_of(tab: BrowserTab) -> Chart {
  slug = tab.address().cut('=').1 else panic("the address is bare")
  (level_id.from_slug(slug) else panic("the address names no gutter")).level().chart()
}

// The game fills the window.
pub fn is_tall(tab: BrowserTab) -> Bool {
  window = tab.bounding_box(css(".game"))
  window.height > window.width
}

pub fn camera_of(tab: BrowserTab) -> Camera {
  box = tab.bounding_box(css("canvas"))
  screen = Screen { canvas: Point(box.width, box.height), is_tall: is_tall(tab) }
  is_flipped = tab.stored(:local, "flipped") == "true"
  Camera(chart_of(tab).gutter, screen, is_flipped: is_flipped)
}

// Where a point of the street is on the canvas.
pub fn pixel(tab: BrowserTab, point: Point) -> Point { pixel_for(camera_of(tab), point) }

// This is worked out apart from `Camera.to_canvas`, so that a slip there shows.
pub fn pixel_for(camera: Camera, point: Point) -> Point {
  offset =
    Point(point.x - camera.center.x, (point.y - camera.center.y) * camera.stretch) * camera.scale
  is_tall = camera.downstream is :up | :down
  usual = camera.size / 2.0 + (if is_tall { Point(offset.y, -offset.x) } else { offset })
  if camera.downstream is :left | :down { camera.size - usual } else { usual }
}

pub fn point_at(tab: BrowserTab, point: Point) {
  at = pixel(tab, point)
  tab.point_at(css("canvas"), at.x, at.y)
}

pub fn click_at(tab: BrowserTab, point: Point) {
  point_at(tab, point)
  tab.pointer_down()
  tab.pointer_up()
}

// Clicks a gap, and takes the mouse off the gutter, so that nothing is being tried.
pub fn drop_at(tab: BrowserTab, column: Int, lane: Int, side: Side) {
  click_at(tab, gap(column, lane, side))
  tab.hover(css("h1"))
}

pub fn touch(tab: BrowserTab, point: Point) {
  at = pixel(tab, point)
  tab.finger_down(css("canvas"), at.x, at.y)
}

pub fn tap(tab: BrowserTab, point: Point) {
  touch(tab, point)
  tab.finger_up()
}

pub fn color_at(tab: BrowserTab, point: Point) -> TestColor {
  at = pixel(tab, point)
  tab.color_at(css("canvas"), at.x, at.y)
}

// The color of a hint's ring, and of a course that leads home.
pub fn is_gold(color: TestColor) -> Bool { color.r > 240 and color.g > 190 and color.b < 110 }

// Looks for the boat's white sail, which stays upright whichever way the water runs.
pub fn shows_boat(tab: BrowserTab, column: Int, lane: Int) -> Bool {
  at = pixel(tab, layout.corner(column, lane)) + Point(-4.0, -17.0) * camera_of(tab).scale
  sail = tab.color_at(css("canvas"), at.x, at.y)
  sail.r > 230 and sail.g > 230 and sail.b > 230
}

// Looks for the strongest branch's figure in the middle of a gap.
pub fn has_white_figure(tab: BrowserTab, middle: Point) -> Bool {
  color_at(tab, middle + Point(-7.5, 0.0)).r > 200
}

// Looks at the gap that leaves a junction, to one side of its figure and any route.
pub fn shows_water(tab: BrowserTab, column: Int, lane: Int, side: Side) -> Bool {
  downstream = (gap(column, lane, side) - layout.corner(column, lane)).unit()
  color = color_at(tab, gap(column, lane, side) + downstream * 16.0 - downstream.across() * 5.0)
  color.b > 130 and color.b > color.r + 50
}

pub fn win_first_level(tab: BrowserTab, wastes_a_move: Bool) {
  open_level(tab, 1)
  tab.press("r")
  if wastes_a_move { click_at(tab, gap(2, 4, :left)) }
  click_at(tab, gap(1, 1, :left))
}

// Plays a gutter from its start until the way is clear, in its par or one move more.
pub fn win_in(tab: BrowserTab, count: Int) {
  Chart { gutter, start } = chart_of(tab)
  var moves_left = count
  for turn in plan_of(count, gutter, start) {
    if turn is :drop(id) {
      click_at(tab, layout.along_gap(gutter, id, 0.5))
      moves_left -= 1
    } else if moves_left > 0 {
      tab.click("Drift")
    }
  }

  expect moves(tab) == "{count}"
}

fn plan_of(count: Int, gutter: Gutter, start: Scene) -> List<Turn> {
  var openings: List<List<Turn>> = [[]]
  for id in gutter.gap_ids() { openings.push([:drop(id)]) }
  for opening in openings {
    scene = opening.first().map(turn => turn.applied_to(start).drifted(gutter)) else start
    verdict = solve(gutter, scene)
    :found(rest) = verdict else continue
    if promised_moves(verdict) == count - opening.size { return opening + rest }
  }

  panic("no opening leads home in that many moves")
}

pub fn wait_for_ending(tab: BrowserTab) -> Text {
  expect test_tabs.becomes_true(40s, () => tab.count(css(".ending")) == 1)
  tab.texts(css(".ending h2, .ending p")).join(" ")
}
