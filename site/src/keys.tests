import random
import test_tabs { css }
import ./player { open_game, outlook, wait_for_ending }

with test_tabs

test "a level can be played by the keyboard alone" {
  tab = open_game()
  tab.press("d")
  expect outlook(tab) == "Left alone, the boat meets a drain in 1 turn."
  tab.press(each("z", "r"))
  for key in ["right", "right", "up"] { tab.press(key) }
  expect outlook(tab) == "With the twig here, the boat is home in 4 turns. Enter drops it."
  tab.press("enter")
  expect wait_for_ending(tab).starts_with("Safe home! 1 twig move.")
  tab.press("enter")
  expect player.level_name(tab) == "2. One Twig, Two Turns"
}

test "keys do nothing to the gutter behind a dialog" {
  tab = open_game()
  tab.click("Gutters")
  tab.press("d")
  tab.press("escape")
  expect tab.is_disabled("Undo")
}

test "Enter isn't offered for the twig while it would press Restart" {
  tab = open_game()
  for key in ["d", "right", "tab", "tab"] { tab.press(key) }
  expect tab.is_focused("Restart")
  expect outlook(tab) == "Left alone, the boat meets a drain in 1 turn."
}

test "wherever the focus goes, Enter is offered for the twig just when the gutter would hear it" {
  set_time_limit(120s)
  tab = open_game()
  var rng = random.new(each(1, 2, 3))
  for _ in 0..15 {
    tab.press("r")
    tab.press("right")
    for _ in 0..=rng.below(3) {
      match rng.below(4) {
        0 => tab.press(["tab", "shift+tab"][rng.below(2)])
        1 => tab.press(["left", "right", "up", "down"][rng.below(4)])
        2 => tab.tap(css(".tools button:first-child"))
        else => {
          tab.press_in(["Rules", "Gutters"][rng.below(2)], "enter")
          tab.press("escape")
        }
      }

      if not tab.is_focused(css("canvas")) { break }
    }

    expect outlook(tab).ends_with("Enter drops it.") == tab.is_focused(css("canvas"))
  }
}

test "Escape puts the twig back, and takes no turn" {
  tab = open_game()
  tab.press("right")
  expect outlook(tab).starts_with("With the twig here")
  tab.press("escape")
  tab.press("enter")
  expect outlook(tab) == "Left alone, the boat meets a drain in 2 turns."
  expect tab.is_disabled("Undo")
}
