import test_tabs { css, open_tab }

test "the page paints a frame" with test_tabs {
  tab = open_tab("/")
  expect tab.color_at(css("#frame"), 300.0, 300.0).a > 0
  expect tab.color_at(css("#frame"), 2.0, 2.0).a == 0
}
