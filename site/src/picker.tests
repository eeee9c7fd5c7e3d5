import test_tabs { BrowserTab, css, wait }
import ./picture/layout
import ./player {
  click_at, gap, level_name, moves, open_game, open_level, outlook, sail, tallies, wait_for_ending,
  win_first_level, win_in,
}

import ./rules/chart { Chart }
import ./rules/solving { solve }

with test_tabs

test "changing gutters while the boat sails home leaves the new one untouched" {
  tab = open_game()
  win_first_level(tab, false)
  open_level(tab, 12)
  wait(3s)
  expect player.shows_boat(tab, 0, 0) and tab.texts(css(".score dd")) == ["0", "4"]
}

test "choosing the gutter that I'm in keeps the position, the moves and Undo" {
  tab = open_game()
  open_level(tab, 12)
  at_start = outlook(tab)
  click_at(tab, gap(1, 1, :left))
  after_move = outlook(tab)
  if each(true, false) {
    open_level(tab, 12)
  } else {
    tab.click("Gutters")
    tab.press("enter")
  }

  expect tab.count(css(".picker")) == 0
  expect moves(tab) == "1" and outlook(tab) == after_move and after_move != at_start
  tab.click("Undo")
  expect moves(tab) == "0" and outlook(tab) == at_start and tab.is_disabled("Undo")
}

test "choosing it lets a boat that's sailing home arrive" {
  tab = open_game()
  win_first_level(tab, false)
  open_level(tab, 1)
  expect wait_for_ending(tab).starts_with("Safe home! 1 twig move.")
}

test "choosing it starts afresh once the boat is home, or down a drain" {
  tab = open_game()
  (twig, ending) = each((gap(1, 1, :left), "Safe home!"), (gap(2, 4, :left), "Down the drain"))
  click_at(tab, twig)
  tab.press("d")
  expect wait_for_ending(tab).starts_with(ending)
  open_level(tab, 1)
  expect moves(tab) == "0" and tab.is_disabled("Undo") and tab.count(css(".ending")) == 0
}

fn fields(tab: BrowserTab) -> List<Text> {
  ["Drizzle", "Shower", "Downpour"].map(weather => tab.value("{weather} number"))
}

const no_results = "0 home, 0 stars"

// Drops the twig in a gap at the top of the gutter.
fn make_a_move(tab: BrowserTab) {
  gutter = player.chart_of(tab).gutter
  click_at(tab, layout.along_gap(gutter, gutter.gap_ids()[0], 0.5))
  expect moves(tab) == "1"
}

test "a new player sails Drizzle 1 home by its hints, and it counts apart from the twelve" {
  set_time_limit(180s)
  tab = open_game(frame_rate: 1)
  tab.click("Gutters")
  expect fields(tab) == ["1", "1", "1"] and tallies(tab) == [no_results, no_results, no_results]
  tab.click("Sail Drizzle")
  expect level_name(tab) == "Drizzle 1" and tab.texts(css(".score dd")) == ["0", "2"]
  expect outlook(tab).starts_with("Left alone, the boat meets a drain")

  Chart { gutter, start } = player.chart_of(tab)
  var scene = start
  while tab.is_enabled("Hint") {
    tab.click("Hint")
    expect scene != start or outlook(tab).ends_with(" You can finish in 2 moves.")
    :found([turn, ..]) = solve(gutter, scene) else panic("there's no way home")
    expect outlook(tab).starts_with("Let everything drift.") == (turn == :drift)
    if turn is :drop(id) {
      click_at(tab, layout.along_gap(gutter, id, 0.5))
    } else {
      tab.click("Drift")
    }

    scene = turn.applied_to(scene).drifted(gutter)
  }

  expect wait_for_ending(tab).starts_with("Safe home! 2 twig moves.")
  expect tab.is_visible(test_tabs.role(:img, "3 of 3 stars"))
  tab.click("Gutters")
  expect tallies(tab) == ["1 home, 3 stars", no_results, no_results]
  expect tab.is_visible("0 of 36 stars") and fields(tab) == ["1", "1", "1"]
  tab.click("Close")
  tab.click("Next gutter")
  expect level_name(tab) == "Drizzle 2"
}

test "a weather keeps each gutter's best, and offers the lowest that isn't home" {
  set_time_limit(180s)
  tab = open_game(frame_rate: 1)
  for wins in [[(1, 2), (3, 3)], [(1, 3), (3, 3)]] {
    for (number, count) in wins {
      sail(tab, "Drizzle", number)
      win_in(tab, count)
    }

    open_level(tab, 1)
    tab.reload()
    tab.click("Gutters")
    expect tallies(tab) == ["2 home, 5 stars", no_results, no_results]
    expect fields(tab) == ["2", "1", "1"]
    expect tab.texts(css(".weather p")) == ["Par 2", "Par 3", "Par 4"]
    for (typed, shown) in [("3", "Par 2, best 3"), ("1", "Par 2, best 2")] {
      tab.type("Drizzle number", typed)
      tab.type("Shower number", typed)
      expect tab.texts(css(".weather p")) == [shown, "Par 3", "Par 4"]
    }

    tab.click("Close")
  }
}

test "the field reaches 500, and goes back to 1 once all are home" {
  (last, field, tally) =
    each((499, "500", "499 home, 1,497 stars"), (500, "1", "500 home, 1,500 stars"))
  tab = open_game(logbook: player.logbook_up_to("Shower", last))
  tab.click("Gutters")
  expect fields(tab) == ["1", field, "1"] and tallies(tab) == [no_results, tally, no_results]
}

test "anything but a number from 1 to 500 is refused, and the voyage is left as it was" {
  set_time_limit(120s)
  refusal = "Choose a number from 1 to 500."
  tab = open_game()
  open_level(tab, 12)
  make_a_move(tab)
  tab.click("Gutters")
  for typed in ["0", "501", "2.5", "-3", "", "drizzle"] {
    tab.type("Shower number", "7")
    expect not tab.is_visible(refusal)
    tab.type("Shower number", typed)
    tab.click("Sail Shower")
    expect tab.is_visible(refusal) and tab.count(css(".picker")) == 1
  }

  tab.click("Close")
  expect level_name(tab) == "12. Home by Lamplight" and moves(tab) == "1" and tab.is_enabled("Undo")
  expect tab.address() == "/?gutter=home-by-lamplight"
}

test "on a small phone, a refusal at the foot of the list is brought into view" {
  tab = open_game(window: (320, 568))
  sail(tab, "Drizzle", 3)
  sail(tab, "Downpour", 0)
  (list, refusal) = (tab.bounding_box(css(".picker")), tab.bounding_box(css(".refusal")))
  expect refusal.y + refusal.height <= list.y + list.height
  expect not tab.overflows_horizontally(css(".picker"))
}

test "a dealt gutter opens at once, and so does the next choice" {
  set_time_limit(120s)
  tab = open_game(frame_rate: 1)
  open_level(tab, 12)
  make_a_move(tab)
  tab.click("Gutters")
  tab.type("Downpour number", "9")
  tab.press("enter")
  expect level_name(tab) == "Downpour 9" and moves(tab) == "0" and tab.is_disabled("Undo")
  open_level(tab, 11)
  expect level_name(tab) == "11. Cloudburst"
}

test "the field starts at the gutter that I'm in, and sailing it keeps the voyage until a reload" {
  set_time_limit(120s)
  tab = open_game()
  sail(tab, "Shower", 17)
  make_a_move(tab)
  tab.click("Gutters")
  expect fields(tab) == ["1", "17", "1"]
  if each(true, false) { tab.click("Sail Shower") } else { tab.press("enter") }
  expect tab.count(css(".picker")) == 0 and moves(tab) == "1" and tab.is_enabled("Undo")
  tab.reload()
  expect level_name(tab) == "Shower 17" and moves(tab) == "0"
}
