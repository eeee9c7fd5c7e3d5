import test_tabs { BrowserTab, css, role }
import ./player { level_name, moves, open_game, wait_for_ending, win_in }

with test_tabs

fn sail_home_in_par(tab: BrowserTab, par: Int) {
  win_in(tab, par)
  expect wait_for_ending(tab).starts_with("Safe home! {par} twig moves. It can't be done in fewer.")
}

test "Next gutter deals the weather's next number" {
  set_time_limit(120s)
  tab = open_game("/?gutter=shower-17", frame_rate: 1)
  sail_home_in_par(tab, 3)
  tab.click("Next gutter")
  expect level_name(tab) == "Shower 18" and moves(tab) == "0"
  expect tab.address() == "/?gutter=shower-18"
  expect tab.stored(:local, "logbook") == `{"fewest_moves":{"Shower 17":3}}`
}

test "after number 500, the card offers the list and no next gutter" {
  set_time_limit(120s)
  tab = open_game("/?gutter=downpour-500", frame_rate: 1)
  sail_home_in_par(tab, 4)
  expect tab.is_visible("That was the last Downpour.")
  expect tab.texts(css(".ending button")) == ["Sail again", "See them all"]
  tab.click("See them all")
  expect tab.is_visible("0 of 36 stars")
}

test "Home by Lamplight's card also offers the first Drizzle that isn't home" {
  set_time_limit(120s)
  logbook = `{"fewest_moves": {"Drizzle 1": 2, "Drizzle 3": 2, "Shower 2": 3}}`
  tab = open_game("/?gutter=home-by-lamplight", frame_rate: 1, logbook: logbook)
  sail_home_in_par(tab, 4)
  expect tab.is_visible("That was the last gutter. You have 3 of 36 stars.")
  expect tab.texts(css(".ending button")) == ["Sail again", "See them all", "Sail Drizzle 2"]
  tab.double_click("Sail Drizzle 2")
  expect level_name(tab) == "Drizzle 2" and moves(tab) == "0"
}

test "it offers none once every Drizzle is home" {
  set_time_limit(120s)
  tab = open_game(
    "/?gutter=home-by-lamplight",
    frame_rate: 1,
    logbook: player.logbook_up_to("Drizzle", 500),
  )
  sail_home_in_par(tab, 4)
  expect tab.texts(css(".ending button")) == ["Sail again", "See them all"]
}

test "a win that can't be saved says so on the card, above its buttons" {
  tab = open_game()
  tab.set_storage_full(true)
  player.drop_at(tab, 0, 2, :left)
  expect wait_for_ending(tab).starts_with("Safe home!")
    and tab.is_visible(role(:img, "3 of 3 stars"))
  notice = css(".ending .warnings", showing: "Your changes couldn't be saved on this device.")
  (words, buttons) = (tab.bounding_box(notice), tab.bounding_box(css(".ending .row")))
  expect words.y + words.height <= buttons.y
  tab.click("Next gutter")
  expect level_name(tab) == "2. One Twig, Two Turns"
}
