import test_tabs { BrowserTab, css, role, wait }
import ./narration
import ./picture/layout
import ./picture/passage
import ./picture/point { Point }
import ./player { gap, level_name, moves, open_game, outlook, phone, pixel, tap, wait_for_ending }
import ./rules/chart { Chart }
import ./rules/gutter { GapId }

with test_tabs

const switch = "Flip the view"

type Edge = top | bottom | left | right

fn switch_is_on(tab: BrowserTab) -> Bool {
  tab.click("Rules")
  is_checked = tab.is_checked(role(:switch, switch))
  tab.click("Close")
  is_checked
}

fn click_switch(tab: BrowserTab) {
  tab.click("Rules")
  tab.click(role(:switch, switch))
  tab.click("Close")
}

// The end of the canvas that a pixel is within a quarter of.
fn end_near(tab: BrowserTab, at: Point) -> Edge? {
  size = player.camera_of(tab).size
  is_tall = player.is_tall(tab)
  part = if is_tall { at.y / size.y } else { at.x / size.x }
  if part < 0.25 {
    return if is_tall { :top } else { :left }
  }

  if part > 0.75 {
    return if is_tall { :bottom } else { :right }
  }

  none
}

// Where the boat is drawn, upright, before it has moved.
fn boat_end(tab: BrowserTab) -> Edge? {
  wait(1s)
  Chart { gutter, start } = player.chart_of(tab)
  lane = gutter.junctions[start.boat].lane
  if not player.shows_boat(tab, 0, lane) { return none }
  end_near(tab, pixel(tab, layout.corner(0, lane)))
}

// Where the child is drawn, with the yellow coat between the umbrella and the red boots.
fn child_end(tab: BrowserTab) -> Edge? {
  camera = player.camera_of(tab)
  at = pixel(tab, camera.child_stance(player.chart_of(tab).gutter).at)
  side = if camera.downstream == :left { -1.0 } else { 1.0 }
  [umbrella, coat, boot] = [Point(48.0, -76.0), Point(6.0, 2.0), Point(8.0, 26.0)].map(part => {
    tab.color_at(css("canvas"), at.x + side * part.x * camera.scale, at.y + part.y * camera.scale)
  }) else panic("there are three parts")

  is_upright = coat.r > 230
    and coat.g > 180
    and coat.b < 100
    and [umbrella, boot].all(color => color.r > 190 and color.g < 110)
  if is_upright { end_near(tab, at) } else { none }
}

test "on a phone, the switch sends the boat down the screen, in this gutter and the next" {
  set_time_limit(120s)
  tab = open_game(window: phone, frame_rate: 2)
  expect boat_end(tab) == :bottom and child_end(tab) == :top and not switch_is_on(tab)
  click_switch(tab)
  expect boat_end(tab) == :top and child_end(tab) == :bottom
  expect outlook(tab) == "Left alone, the boat meets a drain in 2 turns."

  for _ in 0..2 { tap(tab, gap(0, 2, :left)) }
  expect wait_for_ending(tab) == "Safe home! 1 twig move. It can't be done in fewer."
  expect tab.is_visible(role(:img, "3 of 3 stars"))
  tab.click("Next gutter")
  expect level_name(tab) == "2. One Twig, Two Turns" and boat_end(tab) == :top
}

test "on a wide screen, a child in the last lane is flipped whole, and faces the boat" {
  set_time_limit(120s)
  tab = open_game("/?gutter=one-twig-two-turns", frame_rate: 2)
  expect boat_end(tab) == :left and child_end(tab) == :right
  tab.press("f")
  expect boat_end(tab) == :right and child_end(tab) == :left
}

test "F is listed with the keys, and like D does nothing behind a dialog" {
  tab = open_game()
  tab.click("Rules")
  tab.click("Keys")
  expect tab.texts(css(".shortcuts dt")).has(switch)
  expect tab.texts(css(".shortcuts dd")).has("F")
  tab.press("f")
  expect not tab.is_checked(role(:switch, switch))
  tab.click("Close")
  tab.press("f")
  expect switch_is_on(tab)
  click_switch(tab)
  expect not switch_is_on(tab)
}

test "holding F flips once, and the browser's Find doesn't flip at all" {
  tab = open_game()
  tab.key_down("f")
  tab.key_repeat("f")
  tab.key_up("f")
  tab.press("ctrl+f")
  expect switch_is_on(tab)
}

test "the browser remembers the switch, and a link doesn't carry it" {
  set_time_limit(120s)
  tab = open_game("/?gutter=cloudburst", frame_rate: 2)
  tab.click("Copy link")
  link = tab.copied() else panic("nothing was copied")
  tab.set_clipboard("")
  tab.press("f")
  tab.click("Copy link")
  expect tab.copied() == link and link.ends_with("/?gutter=cloudburst")
  tab.reload()
  expect boat_end(tab) == :right and switch_is_on(tab)
  tab.close()

  friend = open_game("/?gutter=cloudburst", frame_rate: 2, browser: "friend")
  expect level_name(friend) == "11. Cloudburst" and boat_end(friend) == :left
  expect not switch_is_on(friend)
}

test "the small pictures in Gutters don't flip" {
  tab = open_game()
  tab.click("Gutters")
  before = tab.bounding_boxes(css(".thumbnail circle"))
  tab.click("Close")
  click_switch(tab)
  tab.click("Gutters")
  expect before.size > 12 and tab.bounding_boxes(css(".thumbnail circle")) == before
}

test "a flip ends a finger's preview, even one from another tab, so the next tap drops no twig" {
  set_time_limit(120s)
  tab = open_game(window: phone, frame_rate: 2)
  tap(tab, gap(1, 1, :left))
  expect outlook(tab).ends_with("Tap again to drop it.")
  match each("key", "switch", "other tab") {
    "key" => tab.press("f")
    "switch" => click_switch(tab)
    else => tab.store(:local, "flipped", "true")
  }

  expect boat_end(tab) == :top and outlook(tab).starts_with("Left alone")
  tap(tab, gap(1, 1, :left))
  expect moves(tab) == "0" and outlook(tab).ends_with("Tap again to drop it.")
}

test "the view flips even if the browser can't save it" {
  tab = open_game(window: phone, frame_rate: 2)
  tab.set_storage_full(true)
  tab.press("f")
  expect switch_is_on(tab)

  // The helpers go by what's saved, so this turns the boat's place round by itself.
  wait(1s)
  camera = player.camera_of(tab)
  sail = camera.size - pixel(tab, layout.corner(0, 2)) + Point(-4.0, -17.0) * camera.scale
  expect tab.color_at(css("canvas"), sail.x, sail.y).r > 230
}

// The gap that the gold ring is drawn round.
fn ringed_gap(tab: BrowserTab) -> GapId? {
  wait(1s)
  (gutter, camera) = (player.chart_of(tab).gutter, player.camera_of(tab))
  gutter.gap_ids().first_where(id => {
    middle = player.pixel_for(camera, layout.along_gap(gutter, id, 0.5))
    [0.0, 2.0, 4.0].all(angle => {
      at = middle + Point.polar(angle, 32.0 * camera.scale)
      player.is_gold(tab.color_at(css("canvas"), at.x, at.y))
    })
  })
}

fn follow_hint(tab: BrowserTab) {
  tab.click("Hint")
  if outlook(tab).starts_with("Let everything drift.") { return tab.click("Drift") }
  id = ringed_gap(tab) else panic("no ring is drawn")
  player.click_at(tab, layout.along_gap(player.chart_of(tab).gutter, id, 0.5))
}

test "F flips a wide screen, where the gold rings lead home in par" {
  set_time_limit(180s)
  tab = open_game("/?gutter=shower-17", frame_rate: 2)
  tab.press("f")
  expect boat_end(tab) == :right and child_end(tab) == :left and switch_is_on(tab)
  tab.click("Hint")
  expect outlook(tab).ends_with(" You can finish in 3 moves.")
  while tab.is_enabled("Hint") { follow_hint(tab) }
  expect wait_for_ending(tab) == "Safe home! 3 twig moves. It can't be done in fewer."
  expect tab.is_visible(role(:img, "3 of 3 stars"))
}

test "a flip keeps the moves, the hint and the steps to undo, and isn't one itself" {
  set_time_limit(180s)
  tab = open_game("/?gutter=downpour-500", frame_rate: 2)
  follow_hint(tab)
  tab.click("Hint")
  (advice, ringed) = (outlook(tab), ringed_gap(tab))
  expect advice.ends_with(" You can finish in 3 more moves, 4 in all.") and ringed is not none

  tab.press("f")
  expect moves(tab) == "1" and outlook(tab) == advice and ringed_gap(tab) == ringed
  tab.click("Undo")
  expect moves(tab) == "0" and tab.is_disabled("Undo") and boat_end(tab) == :right
  tab.press("f")
  expect boat_end(tab) == :left and tab.is_disabled("Undo")
}

// Looks for the twig's brown right across a gap.
fn holds_twig_over(tab: BrowserTab, middle: Point) -> Bool {
  wait(500ms)
  (gutter, camera) = (player.chart_of(tab).gutter, player.camera_of(tab))
  twig = passage.twig_pose(gutter, layout.gap_near(gutter, middle))
  [-30.0, 0.0, 25.0].all(along => {
    at = camera.part_to_canvas(twig.at, twig.angle, Point(along, 0.0))
    color = tab.color_at(css("canvas"), at.x, at.y)
    color.r > color.b + 60
  })
}

test "flipped on a phone, Down aims down the screen, and F ends the preview" {
  set_time_limit(180s)
  tab = open_game("/?gutter=home-by-lamplight", window: phone, frame_rate: 2)
  Chart { gutter, start } = player.chart_of(tab)
  tab.press("f")
  expect layout.junction_point(gutter, start.boat) == layout.corner(0, 0)
  var last_y = pixel(tab, layout.corner(0, 0)).y
  for middle in [gap(0, 0, :right), gap(1, 1, :left), gap(2, 0, :right)] {
    tab.press("down")
    expect holds_twig_over(tab, middle) and pixel(tab, middle).y > last_y
    last_y = pixel(tab, middle).y
  }

  tab.press("f")
  expect outlook(tab) == narration.outlook(gutter, start) and moves(tab) == "0"
  expect not holds_twig_over(tab, gap(2, 0, :right))
  tab.press("f")
  tab.resize(1280, 800)
  expect boat_end(tab) == :right and child_end(tab) == :left
}

test "flipped, a tap aims at the gap that's drawn under it" {
  set_time_limit(180s)
  tab = open_game("/?gutter=home-by-lamplight", window: phone, frame_rate: 2)
  Chart { gutter, start } = player.chart_of(tab)
  tab.press("f")
  for id in gutter.gap_ids() {
    tap(tab, layout.along_gap(gutter, id, 0.5))
    expect outlook(tab) == narration.preview(gutter, start, id) + " Tap again to drop it."
    expect holds_twig_over(tab, layout.along_gap(gutter, id, 0.5))
  }
}

test "a flip shows at once while the boat sails home, and the result is the same" {
  set_time_limit(120s)
  tab = open_game(frame_rate: 10)
  player.click_at(tab, gap(1, 1, :left))
  wait(1s)
  tab.press("f")
  wait(200ms)
  expect child_end(tab) == :left and tab.count(css(".ending")) == 0
  expect wait_for_ending(tab) == "Safe home! 1 twig move. It can't be done in fewer."

  tab.press("f")
  expect wait_for_ending(tab) == "Safe home! 1 twig move. It can't be done in fewer."
  expect tab.stored(:local, "logbook") == `{"fewest_moves":{"After the Storm":1}}`
  expect not switch_is_on(tab)
}
