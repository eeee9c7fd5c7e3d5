import test_tabs { BrowserTab, css, wait }
import ./picture/point { Point }
import ./player { click_at, color_at, open_game, open_level, outlook }

with test_tabs

fn is_ringed(tab: BrowserTab, center: Point) -> Bool {
  player.is_gold(color_at(tab, center + Point(0.0, -32.0)))
}

test "a hint goes after the next turn, and a new one starts from there" {
  tab = open_game()
  open_level(tab, 2)
  tab.click("Hint")
  wait(1s)
  expect outlook(tab) == "Drop the twig in the gold ring. You can finish in 2 moves."
  expect is_ringed(tab, player.gap(0, 3, :left))

  // This gap is just as good, but the twig then has to stay until the boat is past it.
  click_at(tab, player.gap(1, 2, :left))
  wait(2s)
  expect outlook(tab).starts_with("Left alone") and not is_ringed(tab, player.gap(0, 3, :left))
  tab.press("h")
  expect outlook(tab) == "Let everything drift. You can finish in 1 more move, 2 in all."
}

test "a hint goes when the player drifts, steps back, restarts or changes gutters" {
  set_time_limit(120s)
  tab = open_game()
  open_level(tab, 2)
  tab.click("Drift")
  for way_out in ["Drift", "Undo", "Restart", "Gutters"] {
    tab.click("Hint")
    expect not outlook(tab).starts_with("Left alone")
    if way_out == "Gutters" { open_level(tab, 3) } else { tab.click(way_out) }
    expect outlook(tab).starts_with("Left alone")
  }
}

test "a hint owns up when par, or home, is out of reach" {
  tab = open_game()
  click_at(tab, player.gap(2, 4, :left))
  tab.click("Hint")
  expect outlook(tab)
    == "Drop the twig in the gold ring. You can finish in 1 more move, 2 in all, or go back to make par."

  open_level(tab, 2)
  for _ in 0..3 { tab.click("Drift") }
  tab.click("Hint")
  expect outlook(tab) == "There's no way home from here. Undo, or restart."
}

test "drifting changes nothing for a stranded boat, but a hint still finds the way home" {
  tab = open_game("/?gutter=full-to-the-brim")
  player.drop_at(tab, 0, 4, :left)
  expect outlook(tab) == "Left alone, the boat is stranded. 4 units spill over the curb."
  stranded = tab.screen()
  for _ in 0..3 { tab.click("Drift") }
  expect tab.screen() == stranded
  tab.click("Hint")
  expect outlook(tab)
    == "Drop the twig in the gold ring. You can finish in 1 more move, 2 in all, or go back to make par."
  tab.click("Undo")
  expect player.moves(tab) == "0" and tab.is_disabled("Undo")
}

// A device on which the search's next few steps each overrun their frame. A click takes some
// frames.
type SlowPace { slow_steps: Int = 12 }

SlowPace is Pace {
  fn time_slice(edit self) -> Duration {
    @slow_steps -= 1
    if @slow_steps >= 0 { -1ms } else { 10ms }
  }
}

const watching = "Watching the water…"

fn slow_hint(tab: BrowserTab) -> Text {
  tab.click("Hint")
  expect outlook(tab) == watching
  expect test_tabs.becomes_true(60s, () => outlook(tab) != watching)
  outlook(tab)
}

test "a hint that takes several frames still arrives" with Pace = SlowPace {} {
  set_time_limit(120s)
  tab = open_game()
  open_level(tab, 12)
  expect slow_hint(tab).ends_with(" You can finish in 4 moves.")
}

test "flipping the view doesn't stop the search for a hint" with Pace = SlowPace {} {
  set_time_limit(120s)
  tab = open_game()
  open_level(tab, 12)
  tab.click("Hint")
  tab.press("f")
  expect outlook(tab) == watching
  expect test_tabs.becomes_true(60s, () => outlook(tab) != watching)
  expect outlook(tab).ends_with(" You can finish in 4 moves.")
}

test "no hint appears if the player drifts during the search" with Pace = SlowPace {} {
  set_time_limit(120s)
  tab = open_game()
  open_level(tab, 12)
  tab.click("Hint")
  expect outlook(tab) == watching
  tab.click("Drift")
  always(() => outlook(tab).starts_with("Left alone"), () => wait(4s))
}

test "if every step takes a frame, a hint is for where the player has got to"
    with Pace = SlowPace { slow_steps: Int.max_value() } {
  set_time_limit(120s)
  tab = open_game()
  open_level(tab, 2)
  tab.click("Hint")
  expect outlook(tab) == watching
  click_at(tab, player.gap(2, 1, :left))
  expect slow_hint(tab)
    .ends_with("You can finish in 2 more moves, 3 in all, or go back to make par.")
}

test "a dealt gutter's first hint promises its par" {
  set_time_limit(120s)
  (slug, par) = each(("drizzle-1", 2), ("shower-17", 3), ("downpour-500", 4))
  tab = open_game("/?gutter={slug}")
  tab.click("Hint")
  expect outlook(tab).ends_with(" You can finish in {par} moves.")
}
