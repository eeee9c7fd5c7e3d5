import test_tabs { BrowserTab, css, open_tab }
import ./player { level_name, moves, wait_for_ending, win_in }

with test_tabs

fn card_after_winning(slug: Str, par: Int, logbook: Str = "\{}") -> BrowserTab {
  tab = open_tab("/?gutter={slug}")
  tab.store(:local, "logbook", logbook)
  tab.set_frame_rate(1)
  win_in(tab, par)
  expect wait_for_ending(tab).starts_with("Safe home! {par} twig moves. It can't be done in fewer.")
  tab
}

test "Next gutter deals the weather's next number" {
  set_time_limit(120s)
  tab = card_after_winning("shower-17", 3)
  tab.click("Next gutter")
  expect level_name(tab) == "Shower 18" and moves(tab) == "0"
  expect tab.address() == "/?gutter=shower-18"
  expect tab.stored(:local, "logbook") == `{"fewest_moves":{"Shower 17":3}}`
}

test "after number 500, the card offers the list and no next gutter" {
  set_time_limit(120s)
  tab = card_after_winning("downpour-500", 4)
  expect tab.is_visible("That was the last Downpour.")
  expect tab.texts(css(".ending button")) == ["Sail again", "See them all"]
  tab.click("See them all")
  expect tab.is_visible("0 of 36 stars")
}

test "Home by Lamplight's card also offers the first Drizzle that isn't home" {
  set_time_limit(120s)
  logbook = `{"fewest_moves": {"Drizzle 1": 2, "Drizzle 3": 2, "Shower 2": 3}}`
  tab = card_after_winning("home-by-lamplight", 4, logbook)
  expect tab.is_visible("That was the last gutter. You have 3 of 36 stars.")
  expect tab.texts(css(".ending button")) == ["Sail again", "See them all", "Sail Drizzle 2"]
  tab.double_click("Sail Drizzle 2")
  expect level_name(tab) == "Drizzle 2" and moves(tab) == "0"
}

test "it offers none once every Drizzle is home" {
  set_time_limit(120s)
  tab = card_after_winning("home-by-lamplight", 4, player.logbook_up_to("Drizzle", 500))
  expect tab.texts(css(".ending button")) == ["Sail again", "See them all"]
}
