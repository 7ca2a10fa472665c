import test_tabs { css, open_tab }

with test_tabs

test "the page opens on a line drawing" {
  tab = open_tab("/")
  expect tab.color_at(css("#lines"), 470.0, 545.0).r < 60
  expect tab.color_at(css("#lines"), 800.0, 250.0).r == 255
}
