import test_tabs { css, role, wait }
import ./picture/layout
import ./player {
  click_at, drop_at, gap, level_name, moves, open_game, outlook, point_at, shows_boat, shows_water,
  wait_for_ending,
}

import ./rules/levels

with test_tabs

test "README.md's example runs as shown" {
  tab = open_game()
  expect level_name(tab) == "1. After the Storm"
  expect outlook(tab) == "Left alone, the boat meets a drain in 2 turns."
  click_at(tab, gap(0, 2, :left))
  expect wait_for_ending(tab) == "Safe home! 1 twig move. It can't be done in fewer."
  expect tab.is_visible(role(:img, "3 of 3 stars"))
}

test "the right gap sends the boat home, and the next gutter starts afresh" {
  tab = open_game()
  click_at(tab, gap(1, 1, :left))
  expect wait_for_ending(tab) == "Safe home! 1 twig move. It can't be done in fewer."
  expect tab.is_visible(role(:img, "3 of 3 stars"))

  tab.click("Next gutter")
  expect level_name(tab) == "2. One Twig, Two Turns"
  expect tab.texts(css(".score dd")) == ["0", "2"] and tab.is_disabled("Undo")
}

test "a wasted move costs a star" {
  tab = open_game()
  click_at(tab, gap(2, 4, :left))
  click_at(tab, gap(1, 1, :left))
  expect wait_for_ending(tab) == "Safe home! 2 twig moves. It can be done in 1."
  expect tab.is_visible(role(:img, "2 of 3 stars"))
}

test "a second click on the twig's own gap is a drift, and costs nothing" {
  tab = open_game("/?gutter=one-twig-two-turns")
  drop_at(tab, 0, 3, :left)
  expect moves(tab) == "1"
  expect outlook(tab)
    == "Left alone, the boat meets a drain in 3 turns. 1 unit spills over the curb."
  wait(1s)
  drop_at(tab, 0, 3, :left)
  expect moves(tab) == "1"
    and outlook(tab).starts_with("Left alone, the boat meets a drain in 2 turns.")
  drop_at(tab, 2, 3, :left)
  expect wait_for_ending(tab) == "Safe home! 2 twig moves. It can't be done in fewer."
  expect tab.is_visible(role(:img, "3 of 3 stars"))
}

test "Restart can't be undone" {
  tab = open_game("/?gutter=breaking-point")
  tab.click("Drift")
  drop_at(tab, 0, 2, :right)
  tab.click("Drift")
  drop_at(tab, 3, 1, :left)
  expect moves(tab) == "2"
  for key in ["r", "z"] { tab.press(key) }
  expect moves(tab) == "0" and tab.is_disabled("Undo")
  expect outlook(tab) == "Left alone, the boat meets a drain in 5 turns."
}

test "drifting is free, keeps left on a tie, and can be taken back from the drain" {
  tab = open_game()
  wait(1s)
  expect shows_boat(tab, 0, 2)
  tab.click("Drift")
  wait(2s)
  expect shows_boat(tab, 1, 1) and not shows_boat(tab, 0, 2)
  tab.click("Drift")
  expect wait_for_ending(tab).starts_with("Down the drain")
  expect moves(tab) == "0" and tab.is_disabled("Drift")

  tab.click("Step back")
  wait(1s)
  expect shows_boat(tab, 1, 1) and tab.count(css(".ending")) == 0
}

test "a click on the curb is no move, and nor is one while the boat sails home" {
  tab = open_game()
  click_at(tab, layout.corner(3, -1))
  expect moves(tab) == "0" and tab.is_disabled("Undo")
  click_at(tab, gap(1, 1, :left))
  click_at(tab, gap(2, 2, :left))
  expect moves(tab) == "1"
}

test "going back while the boat sails home stops it" {
  tab = open_game()
  click_at(tab, gap(1, 1, :left))
  wait(1500ms)
  tab.click(each("Undo", "Restart"))
  wait(5s)
  expect moves(tab) == "0" and shows_boat(tab, 0, 2) and tab.count(css(".ending")) == 0
}

test "pointing at a gap shows what the twig would do there, and changes nothing" {
  tab = open_game()
  point_at(tab, gap(1, 1, :left))
  wait(2s)
  expect outlook(tab) == "With the twig here, the boat is home in 4 turns."
  expect not shows_water(tab, 1, 1, :left) and shows_water(tab, 1, 1, :right)

  tab.hover("Drift")
  wait(2s)
  expect outlook(tab) == "Left alone, the boat meets a drain in 2 turns."
  expect shows_water(tab, 1, 1, :left) and moves(tab) == "0"
}

test "the tip of the first level with a dam says how to read its figure" {
  tab = open_game()
  player.open_level(tab, 3)
  expect tab.has_text(css(".tip"), "“1 ≤ 2” is a flow of 1 on 2 leaves.")
}

test "the page warns of a dam that bursts because the one beside it holds" {
  tab = open_game()
  player.open_level(tab, 10)
  click_at(tab, gap(0, 3, :left))
  expect outlook(tab)
    == "Left alone, the boat meets a drain in 4 turns. A flow of 3 bursts a dam of 2. 1 unit spills over the curb."
}

test "reading the rules doesn't disturb the voyage" {
  tab = open_game()
  click_at(tab, gap(2, 4, :left))
  tab.click("Rules")
  expect tab.has_text(role(:dialog), "A wide gap holds 8, and a narrow, mossy one holds 3.")
  expect tab.has_text(role(:dialog), "A dam that holds turns water onto the dam beside it")
  tab.press("escape")
  expect tab.count(role(:dialog)) == 0 and moves(tab) == "1"
}

test "the sound stays off after a reload" {
  tab = open_game()
  tab.click("Mute")
  tab.reload()
  tab.click("Unmute")
  expect tab.is_visible("Mute")
}

test "random play doesn't break the page" {
  set_time_limit(120s)
  open_game().run_random_steps(40)
}

test "the whole game can be played through at par" {
  set_time_limit(180s)
  tab = open_game(frame_rate: 1)
  for index, level in levels.all {
    if index > 0 { tab.click("Next gutter") }
    expect level_name(tab) == "{index + 1}. {level.name}"
    player.win_in(tab, level.par)
    expect wait_for_ending(tab).starts_with("Safe home! {level.par} twig move")
  }

  expect tab.is_visible("That was the last gutter. You have 36 of 36 stars.")
  tab.click("See them all")
  expect tab.is_visible("36 of 36 stars")
}
