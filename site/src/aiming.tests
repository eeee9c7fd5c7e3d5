import test_tabs { BrowserTab, css, wait }
import ./narration
import ./player { gap, has_white_figure, moves, open_game, outlook, tap, touch, wait_for_ending }
import ./rules/drift { Scene }

with test_tabs

test "on a phone, one tap tries a gap and a second drops the twig" {
  tab = open_game(window: (360, 740))
  expect not tab.overflows_horizontally(css("html"))
  board = tab.bounding_box(css("canvas"))
  tap(tab, gap(2, 2, :left))
  tap(tab, gap(1, 1, :left))
  expect moves(tab) == "0"
  expect outlook(tab) == "With the twig here, the boat is home in 4 turns. Tap again to drop it."

  // The longer sentence mustn't move the gap out from under the finger.
  expect tab.bounding_box(css("canvas")) == board
  touch(tab, gap(1, 1, :left))
  tab.cancel_touch()
  expect moves(tab) == "0"
  tap(tab, gap(1, 1, :left))
  expect wait_for_ending(tab).starts_with("Safe home! 1 twig move.")
}

test "on a phone, a tap aims at the gap that's touched" {
  set_time_limit(240s)
  tab = open_game(
    "/?gutter=home-by-lamplight",
    window: player.phone,
    pixel_ratio: 2.0,
    is_calm: true,
    frame_rate: 1,
  )
  for _ in 0..2 { tap(tab, gap(1, 1, :left)) }
  wait(2s)
  chart = player.chart_of(tab)
  gutter = chart.gutter
  scene = Scene { ..chart.start, twig: layout.gap_near(gutter, gap(1, 1, :left)) }.drifted(gutter)
  for id in gutter.gap_ids() {
    tap(tab, layout.along_gap(gutter, id, 0.5))
    expect outlook(tab) == narration.preview(gutter, scene, id) + Device.finger.prompt
  }
}

test "a press that slides to another gap is no move, and nor is a right click" {
  tab = open_game()
  player.point_at(tab, gap(1, 1, :left))
  tab.pointer_down()
  player.point_at(tab, gap(2, 2, :left))
  tab.pointer_up()
  tab.right_click(css("canvas"))
  expect moves(tab) == "0" and tab.is_disabled("Undo")
}

// Makes the canvas as tall as it's wide, to within a pixel, and then `extra` pixels taller.
fn square_off(tab: BrowserTab, width: Int, extra: Int) {
  tab.resize(width, 1000)
  bars = (1000.0 - tab.bounding_box(css("canvas")).height).ceil().to_int_clamped()
  tab.resize(width, width + bars + extra)
}

test "on a square canvas, the twig goes where the pointer is" {
  tab = open_game()
  square_off(tab, 600, 0)
  player.point_at(tab, gap(1, 1, :left))
  wait(1s)
  expect outlook(tab) == "With the twig here, the boat is home in 4 turns."
  expect player.shows_boat(tab, 0, 2) and has_white_figure(tab, gap(1, 1, :right))
}

test "the pointer, the arrows and the picture agree, whatever the canvas's shape" {
  set_time_limit(120s)
  tab = open_game()
  (width, is_flipped) = (each(360, 600, 800, 1100), each(false, true))
  if is_flipped { tab.press("f") }
  (tall_key, wide_key) = if is_flipped { ("right", "down") } else { ("left", "up") }
  for extra in [-250, -150, -100, -1, 0, 1, 150] {
    square_off(tab, width, extra)
    player.point_at(tab, gap(1, 1, :left))
    wait(1s)
    expect outlook(tab) == "With the twig here, the boat is home in 4 turns."
    expect player.shows_boat(tab, 0, 2)

    player.point_at(tab, gap(1, 1, :right))
    tab.press(if player.is_tall(tab) { tall_key } else { wide_key })
    expect outlook(tab) == "With the twig here, the boat is home in 4 turns. Enter drops it."
  }
}

test "a double click on Next gutter starts it with no move spent" {
  tab = open_game()
  player.click_at(tab, gap(1, 1, :left))
  _ = wait_for_ending(tab)
  tab.double_click("Next gutter")
  expect player.level_name(tab) == "2. One Twig, Two Turns" and moves(tab) == "0"
}

// All that the page says, after one click or two on a control that lies over the gutter.
fn after_clicking(control: Str, is_double: Bool, reach: fn(BrowserTab)) -> Text {
  tab = open_game()
  player.open_level(tab, 1)
  reach(tab)
  if is_double { tab.double_click(control) } else { tab.click(control) }
  shown = tab.screen()
  tab.close()
  shown
}

fn check_double_click(control: Str, reach: fn(BrowserTab)) {
  expect after_clicking(control, true, reach) == after_clicking(control, false, reach)
}

test "on the ending's card, a double click does just what a click does" {
  set_time_limit(120s)
  (control, is_won) =
    each(("Next gutter", true), ("Sail again", true), ("Step back", false), ("Fold another", false))
  check_double_click(control, tab => {
    player.click_at(tab, gap(1, 1, if is_won { :left } else { :right }))
    tab.press("d")
    _ = wait_for_ending(tab)
  })
}

test "in a dialog, a double click does just what a click does" {
  set_time_limit(120s)
  (dialog, control) = each(("Rules", "Close"), ("Gutters", "Close"), ("Gutters", "Light Touch"))
  check_double_click(css("dialog button", showing: control), tab => tab.click(dialog))
}

test "a double click on Sail does just what a click does" {
  set_time_limit(120s)
  check_double_click("Sail Shower", tab => tab.click("Gutters"))
}

test "on a gap, a double click takes one turn" {
  tab = open_game()
  player.point_at(tab, gap(2, 4, :left))
  tab.double_click(css("canvas"))
  expect moves(tab) == "1"
    and outlook(tab).starts_with("Left alone, the boat meets a drain in 1 turn.")
}
