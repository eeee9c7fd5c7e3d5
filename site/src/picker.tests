import test_tabs { BrowserTab, css, wait }
import ./player {
  click_at, gap, level_name, moves, open_game, open_level, outlook, wait_for_ending,
}

with test_tabs

fn win_first_level(tab: BrowserTab, wastes_a_move: Bool) {
  open_level(tab, 1)
  tab.press("r")
  if wastes_a_move { click_at(tab, gap(2, 4, :left)) }
  click_at(tab, gap(1, 1, :left))
}

// The total of stars, and the first two levels' results.
fn results(tab: BrowserTab) -> List<Text> {
  tab.click("Gutters")
  texts = tab.texts(css(".picker .total, .picker li:nth-child(-n + 2) small"))
  tab.click("Close")
  texts
}

test "a better result replaces the best, and a worse one doesn't" {
  tab = open_game()
  expect results(tab) == ["0 of 36 stars", "Par 1", "Par 2"]
  win_first_level(tab, true)
  expect results(tab) == ["2 of 36 stars", "Par 1, best 2", "Par 2"]
  win_first_level(tab, false)
  win_first_level(tab, true)
  expect results(tab) == ["3 of 36 stars", "Par 1, best 1", "Par 2"]
}

test "at the bare address, play goes on from the first gutter that's unfinished" {
  tab = open_game()
  win_first_level(tab, false)
  tab.visit("/")
  expect level_name(tab) == "2. One Twig, Two Turns"
}

test "two tabs that play at once keep each other's results" {
  set_time_limit(120s)
  (one, other) = (open_game(), open_game())
  open_level(other, 2)
  click_at(other, gap(1, 2, :left))
  win_first_level(one, false)
  other.click("Drift")
  click_at(other, gap(2, 3, :left))
  expect results(one) == ["6 of 36 stars", "Par 1, best 1", "Par 2, best 2"]
  expect level_name(one) == "1. After the Storm"
}

test "changing gutters while the boat sails home leaves the new one untouched" {
  tab = open_game()
  win_first_level(tab, false)
  open_level(tab, 12)
  wait(3s)
  expect player.shows_boat(tab, 0, 0) and tab.texts(css(".score dd")) == ["0", "4"]
}

test "choosing the gutter that I'm in keeps the position, the moves and Undo" {
  tab = open_game()
  open_level(tab, 12)
  at_start = outlook(tab)
  click_at(tab, gap(1, 1, :left))
  after_move = outlook(tab)
  if each(true, false) {
    open_level(tab, 12)
  } else {
    tab.click("Gutters")
    tab.press("enter")
  }

  expect tab.count(css(".picker")) == 0
  expect moves(tab) == "1" and outlook(tab) == after_move and after_move != at_start
  tab.click("Undo")
  expect moves(tab) == "0" and outlook(tab) == at_start and tab.is_disabled("Undo")
}

test "choosing it lets a boat that's sailing home arrive" {
  tab = open_game()
  win_first_level(tab, false)
  open_level(tab, 1)
  expect wait_for_ending(tab).starts_with("Safe home! 1 twig move.")
}

test "choosing it starts afresh once the boat is home, or down a drain" {
  tab = open_game()
  (twig, ending) = each((gap(1, 1, :left), "Safe home!"), (gap(2, 4, :left), "Down the drain"))
  click_at(tab, twig)
  tab.press("d")
  expect wait_for_ending(tab).starts_with(ending)
  open_level(tab, 1)
  expect moves(tab) == "0" and tab.is_disabled("Undo") and tab.count(css(".ending")) == 0
}

test "a lost boat earns nothing, and a damaged logbook counts as empty" {
  tab = open_game()
  tab.store(:local, "logbook", "soggy")
  tab.reload()
  tab.click("Drift")
  tab.click("Drift")
  expect wait_for_ending(tab).starts_with("Down the drain")
  expect results(tab) == ["0 of 36 stars", "Par 1", "Par 2"]
}

// Results are kept under the levels' names, so renaming a level would lose everyone's stars in it.
test "a logbook that a player already has keeps each gutter's own result" {
  logbook = `
    {"fewest_moves": {
      "After the Storm": 1, "One Twig, Two Turns": 2, "The First Dam": 3, "Full to the Brim": 4,
      "Breaking Point": 5, "A Light Touch": 6, "Stronger Together": 7, "Wait for It": 8,
      "Old Dam, New Dam": 9, "The Long Way Round": 10, "Cloudburst": 11, "Home by Lamplight": 12
    }}
    `
  tab = open_game()
  tab.store(:local, "logbook", logbook)
  tab.reload()
  tab.click("Gutters")
  shown = tab.texts(css(".picker small"))
  for number in 1..=12 { expect shown[number - 1].ends_with(", best {number}") }
  expect tab.is_visible("16 of 36 stars")
}
