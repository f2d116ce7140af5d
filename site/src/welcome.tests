import test_tabs { BrowserTab, css, open_tab }
import ./measures { Measure }
import ./visits { save_in }

with test_tabs

fn chalked_in(tab: BrowserTab) -> List<Measure> {
  Measure.all.filter(work => tab.count(css(".chalk[data-planned={work.name}]")) > 0)
}

test "pointing at an aim, or moving the focus to it, chalks its four steps and begins no game" {
  tab = open_tab("/")
  expect tab.count(css(".chalk")) == 0
  tab.hover("Farm the light")
  expect chalked_in(tab) == [:beds, :mirrors, :orchard, :gardens]
  tab.focus("Move the town")
  expect chalked_in(tab) == [:survey, :bridge, :tramway, :exodus]
  expect tab.count(css("[data-planned=exodus] .house")) == 9
  expect tab.count(css(".aim")) == 3 and save_in(tab) is none
}

test "the town begins with nine lit houses, a hole in its roof and nothing built" {
  tab = open_tab("/")
  expect tab.count(css(".house.lit")) == 9
  expect tab.count(css(".daylight")) == 1 and tab.count(css(".work")) == 0
}
