import test_tabs { css, wait }
import ./narration
import ./picture/layout
import ./rules/chart { Chart }
import ./rules/deal
import ./player { click_at, gap, level_name, moves, open_game, open_level }

with test_tabs

const no_such_gutter = "There's no such gutter."

test "the address follows the gutter, and opens it afresh in another browser" {
  tab = open_game()
  expect tab.address() == "/?gutter=after-the-storm"
  open_level(tab, 11)
  tab.click("Drift")
  expect tab.address() == "/?gutter=cloudburst"

  friend = open_game(tab.address(), browser: "friend")
  expect level_name(friend) == "11. Cloudburst" and friend.is_disabled("Undo")
  expect not friend.is_visible(no_such_gutter)
}

test "a reload starts the same gutter afresh, though it's been won" {
  tab = open_game()
  click_at(tab, gap(1, 1, :left))
  tab.reload()
  expect level_name(tab) == "1. After the Storm" and moves(tab) == "0"
}

test "changing gutters adds nothing to the history" {
  tab = open_game("/?gutter=cloudburst")
  tab.visit("/")
  open_level(tab, 5)
  open_level(tab, 7)
  tab.back()
  expect tab.address() == "/?gutter=cloudburst" and level_name(tab) == "11. Cloudburst"
}

test "an address that names no gutter opens as the bare one does, and says so" {
  slug = each("shower-501", "shower-0", "hail-1", "cloud", "")
  tab = open_game("/?gutter={slug}", logbook: `{"fewest_moves": {"After the Storm": 1}}`)
  expect level_name(tab) == "2. One Twig, Two Turns" and tab.is_visible(no_such_gutter)
  expect tab.address() == "/?gutter=one-twig-two-turns"
}

test "a parameter that another site has added does no harm" {
  (address, name) =
    each(("/?from=mail", "1. After the Storm"), ("/?from=mail&gutter=cloudburst", "11. Cloudburst"))
  tab = open_game(address)
  expect level_name(tab) == name and not tab.is_visible(no_such_gutter)
}

test "Copy link copies the whole address, and leaves the voyage alone" {
  tab = open_game()
  open_level(tab, 11)
  tab.click("Drift")
  tab.click("Copy link")
  expect tab.is_visible("Copied.") and tab.is_enabled("Undo")
  expect tab.copied() is some(link)
    and link.starts_with("http")
    and link.ends_with("/?gutter=cloudburst")
}

test "a friend's phone is dealt the same gutter, from its start" {
  set_time_limit(180s)
  Chart { gutter, start } = deal.level(:shower, 17).chart()
  tab = open_game("/?gutter=shower-17")
  click_at(tab, layout.along_gap(gutter, gutter.gap_ids()[0], 0.5))
  tab.click("Copy link")
  expect moves(tab) == "1" and tab.is_visible("Copied.")
  link = tab.copied() else panic("nothing was copied")
  tab.close()

  friend =
    open_game("/?{link.cut('?').1 else ""}", window: player.phone, frame_rate: 1, browser: "phone")
  wait(2s)
  expect level_name(friend) == "Shower 17" and friend.texts(css(".score dd")) == ["0", "3"]
  expect player.shows_boat(friend, 0, gutter.junctions[start.boat].lane)
  for id in gutter.gap_ids() {
    player.point_at(friend, layout.along_gap(gutter, id, 0.5))
    expect player.outlook(friend) == narration.preview(gutter, start, id)
  }
}

type RefusingCopier {}

RefusingCopier is Copier {
  fn write(self, _text: Str) -> Copier.write { :refused }
}

test "if the browser refuses, the link is shown to copy by hand" with Copier = RefusingCopier {} {
  tab = open_game("/?gutter=cloudburst")
  tab.click("Copy link")
  link = tab.value(css("dialog textarea"))
  expect link.starts_with("http") and link.ends_with("/?gutter=cloudburst")
  expect tab.is_focused(css("dialog textarea")) and not tab.is_visible("Copied.")
  tab.click("Close")
  expect tab.count(css("dialog")) == 0
}
