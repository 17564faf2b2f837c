import test_tabs { css, open_tab }

with test_tabs

test "the whole drum is in stock at first" {
  tab = open_tab("/")
  expect tab.texts(css(".tally p")) == ["96 in stock + 0 in objects + 0 waste = 96 squares"]
  expect tab.count(css(".square")) == 96
  expect tab.is_visible("L6, 0.55 mm, in stock") and tab.is_visible("Lid 1, 1.20 mm, in stock")
}
