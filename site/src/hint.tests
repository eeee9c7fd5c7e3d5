import test_tabs { BrowserTab, css, wait }
import ./picture/point { Point }
import ./player { click_at, color_at, open_game, open_level, outlook }

with test_tabs

fn is_ringed(tab: BrowserTab, center: Point) -> Bool {
  color = color_at(tab, center + Point(0.0, -32.0))
  color.r > 240 and color.g > 190 and color.b < 110
}

test "a hint goes after the next turn, and a new one starts from there" {
  tab = open_game()
  open_level(tab, 2)
  tab.click("Hint")
  wait(1s)
  expect outlook(tab) == "Drop the twig in the gold ring. You can finish in 2 moves."
  expect is_ringed(tab, player.gap(0, 3, :left))

  // This gap is just as good, but the twig then has to stay until the boat is past it.
  click_at(tab, player.gap(1, 2, :left))
  wait(2s)
  expect outlook(tab).starts_with("Left alone") and not is_ringed(tab, player.gap(0, 3, :left))
  tab.press("h")
  expect outlook(tab) == "Let everything drift. You can finish in 1 more move, 2 in all."
}

test "a hint goes when the player drifts, steps back, restarts or changes gutters" {
  set_time_limit(120s)
  tab = open_game()
  open_level(tab, 2)
  tab.click("Drift")
  for way_out in ["Drift", "Undo", "Restart", "Gutters"] {
    tab.click("Hint")
    expect not outlook(tab).starts_with("Left alone")
    if way_out == "Gutters" { open_level(tab, 3) } else { tab.click(way_out) }
    expect outlook(tab).starts_with("Left alone")
  }
}

test "a hint owns up when par, or home, is out of reach" {
  tab = open_game()
  click_at(tab, player.gap(2, 4, :left))
  tab.click("Hint")
  expect outlook(tab)
    == "Drop the twig in the gold ring. You can finish in 1 more move, 2 in all, or go back to make par."

  open_level(tab, 2)
  for _ in 0..3 { tab.click("Drift") }
  tab.click("Hint")
  expect outlook(tab) == "There's no way home from here. Undo, or restart."
}
