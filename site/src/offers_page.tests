// The offers on the page, and what it says of a concession. The rules are in
// concession_rules.tests.
import test_tabs { css }
import ./chairs { untouched }
import ./visits {
  first_session, give_up, jar_gauge_in, jar_tip_in, offers_in, proceed, resume, vote_through,
  works_in,
}

with test_tabs

test "each offer says what it costs, and what the jar would then hold" {
  tab = resume(untouched(5, :aftermath))
  expect tab.texts(css(".offer")) == [
    "The Open Drawer From now on, nothing can be shelved. The jar would hold 3 of 7.",
    "One Question at a Time From now on, nothing can be bundled, even by the clerk. The jar would hold 3 of 7.",
    "No Quiet Words From now on, nobody can be sounded out. The jar would hold 3 of 7.",
    "A Neutral Clerk From now on, the clerk makes no forecast. The jar would hold 3 of 7.",
  ]
}

test "a concession empties the jar of new stones, is reported, and outlasts a reload" {
  tab = first_session()
  vote_through(tab)
  accusations = tab.texts(css(".accusation"))
  expect tab.has_text(css(".terms"), "Or carry on without. 2 concessions left.")
  give_up(tab, :no_quiet_words)
  tab.reload()
  expect jar_gauge_in(tab) == "0 of 7" and offers_in(tab).is_empty()
  expect tab.texts(css(".accusation")) == accusations and works_in(tab) == [:survey]
  expect tab.texts(css(".conceded")) == [
    "The Chair then conceded No Quiet Words, and those stones were withdrawn. From now on, nobody can be sounded out.",
  ]
}

test "a withdrawn stone isn't forgiven again" {
  tab = resume(untouched(1, :aftermath))
  give_up(tab, :no_quiet_words)
  proceed(tab, "Open session 2")
  vote_through(tab)
  expect tab.has_text(css(".gazette h2"), "Soil Beds") and tab.is_visible("Nobody cries foul.")
  expect tab.count(css(".offers, .forgiven, .conceded")) == 0
}

test "a Chair who shelved is offered one order, which leaves the older stones" {
  tab = resume(untouched(1, :aftermath))
  proceed(tab, "Open session 2")
  tab.click("Shelve Soil Beds")
  vote_through(tab)
  expect offers_in(tab) == ["The Open Drawer"]
    and jar_tip_in(tab) == "Stones from Cleo, Dov, Dov, Esme"
  give_up(tab, :open_drawer)
  expect jar_tip_in(tab) == "Stones from Cleo, Dov"
}

test "a full jar isn't called the end while a concession could save the Chair" {
  tab = resume(untouched(5, :aftermath))
  expect tab.texts(css(".verdict")) == ["The jar is full. Only a concession can save the Chair."]
  expect tab.has_text(css(".terms"), "If you don’t, you’ll be removed.")
  give_up(tab, :neutral_clerk)
  expect jar_tip_in(tab) == "Stones from Dov, Esme, Fitz" and tab.count(css(".verdict")) == 0
  proceed(tab, "Open session 6")
  expect tab.is_visible("Session 6 of 6")
}

test "an order can be conceded by keyboard, and the gavel is then one Tab away" {
  tab = first_session()
  vote_through(tab)
  tab.focus("Open session 2")
  choose = each("enter", "space")
  for key in ["shift+tab", "shift+tab", choose, "tab", choose] { tab.press(key) }
  expect tab.has_text(css(".terms"), "You conceded No Quiet Words.")
  expect tab.is_focused(css(".offers"))
  tab.press("tab")
  expect tab.is_focused("Open session 2")
}

test "a lone accuser's stone is reported, and withdrawn, in the singular" {
  tab = resume(untouched(3, :aftermath, seed: 3))
  expect tab.texts(css(".gazette h2 .label")) == ["Bridge"] and jar_gauge_in(tab) == "2 of 7"
  expect tab.texts(css(".gazette .alarm")) == ["Into the jar: a black stone from Dov."]
  give_up(tab, :no_quiet_words)
  expect jar_gauge_in(tab) == "1 of 7"
  expect tab.texts(css(".conceded")) == [
    "The Chair then conceded No Quiet Words, and that stone was withdrawn. From now on, nobody can be sounded out.",
  ]
}

test "an overfull jar is counted in full but drawn with seven, and a concession still saves the term" {
  tab = resume(untouched(2, :aftermath, seed: 12))
  expect jar_gauge_in(tab) == "10 of 7" and tab.count(css(".stone")) == 7
  expect offers_in(tab) == ["One Question at a Time"]
  expect tab.texts(css(".offer small")) == ["The jar would hold 6 of 7."]
  give_up(tab, :one_question)
  expect jar_gauge_in(tab) == "6 of 7" and tab.texts(css(".gavel")) == ["Open session 3"]
}
