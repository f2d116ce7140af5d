import test_tabs { css }
import ./chairs { untouched }
import ./visits { first_session, proceed, resume, vote_through }

with test_tabs

test "the gauges follow what passed, who left and who accused" {
  tab = first_session()
  expect tab.texts(css(".gauges dd"))
    == ["0 of 4 built", "0 of 4 built", "0 of 4 built", "9 of 9", "0 of 7"]
  expect tab.texts(css(".gauges dt:has(em)")) == ["Seal your aim"]
  vote_through(tab)
  expect tab.texts(css(".gauges dd"))
    == ["0 of 4 built", "0 of 4 built", "1 of 4 built", "8 of 9", "2 of 7"]
  expect tab.count(css(".stone")) == 2 and tab.attribute(css(".built"), "data-tip") == "Survey"
  proceed(tab, "Open session 2")
  expect tab.texts(css(".goal"))
    == ["You want the Rock Nets, step 1 of 4, without filling the jar."]
  expect tab.texts(css(".omen"))
    == ["Coming next: The Dust Cough. Without the Bridge or the Infirmary, a household will leave."]
}

test "the briefing names just those whose banner has changed" {
  tab = first_session()
  var converts = 0
  for session in 2..=4 {
    before = tab.texts(css(".banner"))
    vote_through(tab)
    proceed(tab, "Open session {session}")
    for seat, banner in tab.texts(css(".banner")) {
      has_changed = banner != before[seat]
      expect tab.has_text(css(".briefing"), "{Member.all[seat].title} to {banner}") == has_changed
      if has_changed { converts += 1 }
    }
  }

  expect converts > 0
}

test "the briefing gives up on the aim once there are fewer sessions left than steps" {
  (session, goal) = each(
    (3, "You want the Rock Nets, step 1 of 4, without filling the jar."),
    (4, "It’s too late for your aim, but not for a dignified retirement."),
  )
  expect resume(untouched(session, :planning)).texts(css(".goal")) == [goal]
}
