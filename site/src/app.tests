import test_tabs { css, open_tab, wait }

with test_tabs

test "the flood is painted upstream of the gutter" {
  tab = open_tab("/")
  wait(100ms)
  flood = tab.color_at(css("canvas"), 10.0, 400.0)
  expect flood.b > flood.r + 50
}
