// How the footer's words and the gutter share the window.
import test_tabs { BrowserTab, css, wait }
import ./narration
import ./picture/camera { Camera, Screen }
import ./picture/layout
import ./picture/point { Point }
import ./picture/screens { Promised }
import ./player { gap, open_game, outlook, tap }
import ./rules/levels { Level }

with test_tabs

fn shows_whole_outlook(tab: BrowserTab) -> Bool {
  (room, words) = (tab.bounding_box(css(".outlook")), tab.bounding_box(css(".outlook span")))
  words.width <= room.width and words.height <= room.height
}

test "a tablet shows the whole of a preview, down to how to drop the twig" {
  tab = open_game("/?gutter=breaking-point", window: (768, 1024))
  tap(tab, gap(0, 2, :right))
  expect outlook(tab).ends_with("Tap again to drop it.") and shows_whole_outlook(tab)
}

fn tap_wordiest_gap(tab: BrowserTab, level: Level) {
  chart = level.chart()
  id = chart.gutter.gap_ids().max_by(it => narration.preview(chart.gutter, chart.start, it).size)
    else panic("it has no gaps")

  // In a test, `bounding_box` may wrap the text on a small screen differently from the page itself.
  // So this goes by the size that the page painted.
  wait(500ms)
  canvas = Point(canvas_number(tab, "width"), canvas_number(tab, "height"))
  screen = Screen { canvas, is_tall: player.is_tall(tab) }
  at = player.pixel_for(Camera(chart.gutter, screen), layout.along_gap(chart.gutter, id, 0.5))
  tab.finger_down(css("canvas"), at.x, at.y)
  tab.finger_up()
}

fn canvas_number(tab: BrowserTab, name: Str) -> F64 {
  tab.attribute(css("canvas"), name)?.to_float() else panic("it hasn't been painted")
}

test "each level's wordiest preview fits any screen, and doesn't move the gutter" {
  set_time_limit(120s)
  (width, height) =
    each((320, 568), (390, 800), (667, 375), (740, 360), (720, 900), (1024, 768), (1280, 720))
  tab = open_game(window: (width, height))
  for index, level in levels.all {
    player.open_level(tab, index + 1)
    board = tab.bounding_box(css("canvas"))
    tap_wordiest_gap(tab, level)
    expect outlook(tab).ends_with("Tap again to drop it.") and shows_whole_outlook(tab)
    expect tab.bounding_box(css("canvas")) == board

    footer = tab.bounding_box(css("footer"))
    expect footer.y + footer.height <= F64(height) and not tab.overflows_horizontally(css("html"))
  }
}

test "a phone and a laptop leave the gutter the room that its figures were tested in" {
  set_time_limit(120s)
  (least, has_touch) = each(
    (Promised.phone_long_tip, false),
    (Promised.touch_phone_long_tip, true),
    (Promised.laptop, false),
    (Promised.laptop, true),
  )

  // A phone's height has been rounded up to a whole pixel.
  room = least.screen.canvas - Point(0.0, if least.screen.is_tall { 0.5 } else { 0.0 })
  tab = open_game(window: least.window, has_touch: has_touch, frame_rate: 1)
  for number in 0..=levels.all.size {
    if number == 0 { player.sail(tab, "Downpour", 500) } else { player.open_level(tab, number) }
    box = tab.bounding_box(css("canvas"))
    expect box.width == room.x and box.height >= room.y
  }
}
