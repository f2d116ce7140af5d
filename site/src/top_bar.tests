import test_tabs { css }
import ./visits { first_session }

with test_tabs

test "the handbook opens and closes" {
  tab = first_session()
  tab.click("How to play")
  expect tab.has_text(css("dialog"), "Move on with 7 stones or more, and you’re out.")
  expect tab.texts(css("dialog li b"))
    == ["The Open Drawer:", "One Question at a Time:", "No Quiet Words:", "A Neutral Clerk:"]
  expect tab.has_text(css("dialog"), "You can concede 2 a term")
  expect tab.texts(css("dialog dt")).has("Same as last time")
  tab.press("escape")
  expect tab.count(css("dialog")) == 0
}
