// The figures here are worked out by hand from the rankings in visits.tests.
import test_tabs { css }
import ./chairs { bully, declare, idle, turns, untouched }
import ./game { forecast }
import ./measures { Cause }
import ./visits { drawer_in, first_session, order_in, proceed, resume, vote_through }

with test_tabs

test "the clerk forecasts each pairing from what the members say in public" {
  tab = first_session()
  expect order_in(tab) == ["Do Nothing", "Rock Nets", "Soil Beds", "Survey", "Cistern"]
  expect tab.texts(css(".guess p")) == [
    "Should beat Do Nothing, 6–3",
    "Should lose to Rock Nets, 3–6",
    "Should beat Rock Nets, 6–3",
    "Should lose to Survey, 4–5",
  ]
  expect tab.texts(css(".order li:last-child .challenger .initial")) == ["A", "B", "C", "E"]
  expect tab.texts(css(".forecast p"))
    == ["Survey passes.", "You’re accused by Dov, Esme and Fitz."]
  expect tab.attribute(css(".chalk"), "data-planned") == "survey"
}

test "dragging a proposal to the end changes the expected winner" {
  tab = first_session()
  tab.drag("Move Rock Nets", css(".forecast"))
  expect order_in(tab) == ["Do Nothing", "Soil Beds", "Survey", "Cistern", "Rock Nets"]
  expect tab.texts(css(".forecast p"))
    == ["Rock Nets passes.", "You’re accused by Gwen, Hob and Ines."]
  expect tab.attribute(css(".chalk"), "data-planned") == "nets"
}

test "a proposal can be moved with the keys, or put back with Escape" {
  tab = first_session()
  tab.focus("Move Survey")
  for key in ["space", "up", "escape"] { tab.press(key) }
  expect order_in(tab) == ["Do Nothing", "Rock Nets", "Soil Beds", "Survey", "Cistern"]
  for key in ["space", "up", "up", "space"] { tab.press(key) }
  expect order_in(tab) == ["Do Nothing", "Survey", "Rock Nets", "Soil Beds", "Cistern"]
}

test "two measures can be bundled and split again" {
  tab = first_session()
  tab.click("Bundle Cistern")
  tab.click("with Rock Nets")
  expect order_in(tab) == ["Do Nothing", "Soil Beds", "Survey", "Rock Nets + Cistern"]
  tab.click("Split Rock Nets + Cistern")
  expect order_in(tab) == ["Do Nothing", "Soil Beds", "Survey", "Rock Nets", "Cistern"]
}

test "all but one measure can be shelved, and each can be restored" {
  tab = first_session()
  for title in ["Rock Nets", "Soil Beds", "Survey"] { tab.click("Shelve {title}") }
  expect order_in(tab) == ["Do Nothing", "Cistern"] and not tab.is_visible("Shelve Cistern")
  tab.click("Restore Soil Beds")
  expect order_in(tab) == ["Do Nothing", "Cistern", "Soil Beds"]
    and tab.is_visible("Shelve Cistern")
  expect drawer_in(tab) == ["Rock Nets", "Survey"]
}

test "the clerk warns of an agenda that would fill the jar" {
  tab = first_session()
  expect tab.texts(css(".outlook")) == ["The jar would hold 3 of 7."]
  for title in ["Soil Beds", "Survey", "Cistern"] { tab.click("Shelve {title}") }
  vote_through(tab)
  proceed(tab, "Open session 2")
  tab.click("Split Scaffold + Infirmary")
  for title in ["Soil Beds", "Survey", "Infirmary"] { tab.click("Shelve {title}") }
  expect tab.texts(css(".outlook")) == ["That would fill the jar, but a concession could save you."]
}

// The first game in which the clerk expects a bully to fill the jar, in a session that suits.
fn facing_a_full_jar(suits: fn(Game, Minutes) -> Bool) -> Game {
  for seed in 0..500 {
    for turn in turns(seed, Cause.all[seed % 3], idle, concedes: true) {
      if turn.found.stage is not :planning { continue }
      var game = copy turn.found
      bully(edit game)
      expected = forecast(game.council(), [], game.agenda)
      is_full = jar.stones_after(game.history + [expected]).size >= 7
      if is_full and suits(game, expected) { return game }
    }
  }

  panic("no game had such a session")
}

test "the clerk says that a full jar would end the term, when no concession could follow" {
  reasons = each((true, false, false), (false, true, false), (false, false, true))
  game = facing_a_full_jar(
    (it, expected) => reasons
        == (
          it.session() == 6,
          expected.winner.measures().any(measure => measure.is_final()),
          it.history.count(minutes => minutes.concession is not none) == 2,
        )
      and not it.is_bound_by(:neutral_clerk)
  )
  expect resume(game).texts(css(".outlook")) == ["That would fill the jar, and end your term."]
}

test "a shelved bundle has to be restored before it can be split" {
  tab = resume(untouched(2, :planning))
  tab.click("Shelve Rock Nets + Infirmary")
  expect tab.texts(css(".drawer button")) == ["Restore"]
  tab.click("Restore Rock Nets + Infirmary")
  expect order_in(tab) == ["Do Nothing", "Soil Beds", "Bridge", "Rock Nets + Infirmary"]
  tab.click("Split Rock Nets + Infirmary")
  expect order_in(tab) == ["Do Nothing", "Soil Beds", "Bridge", "Rock Nets", "Infirmary"]
}

test "a final step is marked, and can be shelved but not bundled" {
  var game = Game(7, :seal)
  for _ in 0..3 {
    bully(edit game)
    declare(edit game)
    game.play(:proceed)
  }

  tab = resume(game)
  expect tab.texts(css(".motion:has(.tools small) :is(.label, small)")) == ["Great Dome", "Final"]
  expect tab.is_visible("Shelve Great Dome") and not tab.is_visible("Bundle Great Dome")
  for title in ["Soil Beds", "Survey", "Infirmary"] {
    expect tab.is_visible("Shelve {title}") and tab.is_visible("Bundle {title}")
  }
}
