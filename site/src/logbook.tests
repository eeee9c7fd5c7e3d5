import test_tabs { BrowserTab, css, role, wait }
import ./player {
  click_at, drop_at, gap, level_name, moves, open_game, open_level, outlook, sail, tallies,
  wait_for_ending, win_first_level, win_in,
}
import ./rules/levels

with test_tabs

// The total of stars, and the first two levels' results.
fn results(tab: BrowserTab) -> List<Text> {
  tab.click("Gutters")
  texts = tab.texts(css(".picker .total, .picker li:nth-child(-n + 2) small"))
  tab.click("Close")
  texts
}

test "a better result replaces the best, and a worse one doesn't" {
  tab = open_game()
  expect results(tab) == ["0 of 36 stars", "Par 1", "Par 2"]
  win_first_level(tab, true)
  expect results(tab) == ["2 of 36 stars", "Par 1, best 2", "Par 2"]
  win_first_level(tab, false)
  win_first_level(tab, true)
  expect results(tab) == ["3 of 36 stars", "Par 1, best 1", "Par 2"]
}

test "the count of moves turns orange past par, and two moves over earn one star" {
  tab = open_game("/?gutter=one-twig-two-turns")
  drop_at(tab, 0, 3, :left)
  expect tab.count(css(".score .over")) == 0
  drop_at(tab, 0, 3, :right)
  expect outlook(tab) == "Left alone, the boat is stranded." and tab.count(css(".score .over")) == 0
  drop_at(tab, 0, 3, :left)
  expect tab.texts(css(".score .over dd")) == ["3"]
  drop_at(tab, 2, 3, :left)
  expect wait_for_ending(tab) == "Safe home! 4 twig moves. It can be done in 2."
  expect tab.is_visible(role(:img, "1 of 3 stars"))
  expect results(tab) == ["1 of 36 stars", "Par 1", "Par 2, best 4"]
}

test "undoing a win takes the card away, and keeps the result" {
  tab = open_game()
  drop_at(tab, 0, 2, :left)
  _ = wait_for_ending(tab)
  tab.press("z")
  expect tab.count(css(".ending")) == 0 and moves(tab) == "0"
  expect outlook(tab) == "Left alone, the boat meets a drain in 2 turns."
  expect results(tab) == ["3 of 36 stars", "Par 1, best 1", "Par 2"]
}

test "once all twelve are home, the bare address opens the first, as a link in capitals does" {
  bests = levels.all.map(level => "\"{level.name}\": 9").join(", ")
  (address, is_refused) = each(("/", false), ("/?gutter=Shower-17", true))
  tab = open_game(address, logbook: "\{\"fewest_moves\": \{{bests}}}")
  expect level_name(tab) == "1. After the Storm"
  expect tab.is_visible("There's no such gutter.") == is_refused
  expect results(tab) == ["12 of 36 stars", "Par 1, best 9", "Par 2, best 9"]
}

test "at the bare address, play goes on from the first gutter that's unfinished" {
  tab = open_game()
  win_first_level(tab, false)
  tab.visit("/")
  expect level_name(tab) == "2. One Twig, Two Turns"
}

test "two tabs that play at once keep each other's results" {
  set_time_limit(120s)
  (one, other) = (open_game(), open_game())
  open_level(other, 2)
  click_at(other, gap(1, 2, :left))
  win_first_level(one, false)
  other.click("Drift")
  click_at(other, gap(2, 3, :left))
  expect results(one) == ["6 of 36 stars", "Par 1, best 1", "Par 2, best 2"]
  expect level_name(one) == "1. After the Storm"
}

test "a lost boat earns nothing, and a damaged logbook counts as empty" {
  tab = open_game(logbook: "soggy")
  tab.click("Drift")
  tab.click("Drift")
  expect wait_for_ending(tab).starts_with("Down the drain")
  expect results(tab) == ["0 of 36 stars", "Par 1", "Par 2"]
}

// Results are kept under the levels' names, so renaming a level would lose everyone's stars in it.
test "a logbook that a player already has keeps each gutter's own result" {
  logbook = `
    {"fewest_moves": {
      "After the Storm": 1, "One Twig, Two Turns": 2, "The First Dam": 3, "Full to the Brim": 4,
      "Breaking Point": 5, "A Light Touch": 6, "Stronger Together": 7, "Wait for It": 8,
      "Old Dam, New Dam": 9, "The Long Way Round": 10, "Cloudburst": 11, "Home by Lamplight": 12
    }}
    `
  tab = open_game(logbook: logbook)
  tab.click("Gutters")
  shown = tab.texts(css(".picker small"))
  for number in 1..=12 { expect shown[number - 1].ends_with(", best {number}") }
  expect tab.is_visible("16 of 36 stars")
}

test "results from before there were weathers carry over" {
  set_time_limit(120s)
  tab = open_game(logbook: `{"fewest_moves": {"After the Storm": 1, "One Twig, Two Turns": 3}}`)
  expect level_name(tab) == "3. The First Dam"
  expect results(tab) == ["5 of 36 stars", "Par 1, best 1", "Par 2, best 3"]
  sail(tab, "Drizzle", 1)
  win_in(tab, 2)
  tab.reload()
  expect results(tab) == ["5 of 36 stars", "Par 1, best 1", "Par 2, best 3"]
  tab.click("Gutters")
  expect tallies(tab)[0] == "1 home, 3 stars"
}

test "two tabs in different weathers each save under their own gutter" {
  set_time_limit(180s)
  (one, other) = (open_game(frame_rate: 1), open_game(frame_rate: 1))
  sail(one, "Drizzle", 7)
  sail(other, "Shower", 7)
  win_in(one, 2)
  win_in(other, 3)

  // The boat is still on its way home.
  sail(other, "Shower", 8)
  wait(5s)
  expect one.stored(:local, "logbook") == `{"fewest_moves":{"Drizzle 7":2,"Shower 7":3}}`
}
