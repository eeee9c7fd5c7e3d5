import test_tabs
import ./player { open_game, outlook }

with test_tabs

test "Enter isn't offered for the twig while it would press Restart" {
  tab = open_game()
  for key in ["d", "right", "tab", "tab"] { tab.press(key) }
  expect tab.is_focused("Restart")
  expect outlook(tab) == "Left alone, the boat meets a drain in 1 turn."
}
