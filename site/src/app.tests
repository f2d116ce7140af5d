import test_tabs { css, open_tab }

with test_tabs

test "the town begins with nine lit houses, a hole in its roof and nothing built" {
  tab = open_tab("/")
  expect tab.count(css(".house.lit")) == 9
  expect tab.count(css(".daylight")) == 1 and tab.count(css(".work")) == 0
}
