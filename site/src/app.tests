import test_tabs { css, open_tab }

with test_tabs

test "the town begins with nine lit houses, a hole in its roof and nothing built" {
  tab = open_tab("/")
  expect tab.count(css(".house.lit")) == 9
  expect tab.count(css(".daylight")) == 1 and tab.count(css(".work")) == 0
}

test "a game outlasts a reload" {
  tab = open_tab("/")
  expect tab.count(css(".aim")) == 3
  tab.click("Farm the light")
  before = tab.screen()
  tab.reload()
  expect tab.screen() == before and tab.count(css(".aim")) == 0
}

test "a save that can't be read leads to the first screen" {
  tab = open_tab("/")
  tab.store(:local, "term", `{"game":{"seed":"what"}}`)
  tab.reload()
  expect tab.is_visible("Seal the roof")
}
