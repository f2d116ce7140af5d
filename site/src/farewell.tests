import test_tabs { css }
import ./chairs { bully, idle, played, proceed_to, scheme, untouched }
import ./visits { first_session, jar_gauge_in, proceed, resume, vote_through, works_in }

with test_tabs

test "a whole term, which ends when the jar fills" {
  set_time_limit(2m)
  tab = first_session()
  for session in 1..=4 {
    vote_through(tab)
    if session == 2 {
      expect tab.has_text(css(".forgiven"), "their way, Dov took back")
      expect jar_gauge_in(tab) == "1 of 7"
    }

    proceed(tab, "Open session {session + 1}")
  }

  expect tab.has_text(css(".goal"), "too late for your aim")
  vote_through(tab)
  expect tab.has_text(css(".gazette"), "The jar is full.")
  for label in ["Face the council", "Accept removal"] { proceed(tab, label) }
  expect tab.is_visible("On the Removal of the Chair") and tab.is_visible("A Cautionary Tale")
  expect tab.has_text(css(".speech"), "In 3 sessions, members protested")
  expect works_in(tab) == [:nets, :beds, :survey, :bridge, :tramway]
  tab.click("Chair another council")
  tab.click("Move the town")
  expect works_in(tab).is_empty() and jar_gauge_in(tab) == "0 of 7"
}

test "a sealed town has no daylight, and keeps its farm" {
  tab = resume(played(0, :seal, scheme))
  expect tab.is_visible("On the Retirement of Our Chair")
    and tab.is_visible("A Model of Neutrality")
  expect works_in(tab) == [:nets, :scaffold, :ribs, :dome, :beds, :mirrors, :survey]
  expect tab.count(css(".daylight")) == 0 and tab.has_text(css(".speech"), "the crops grow on")
  expect tab.has_text(css(".speech"), "8 of our 9 households")
}

test "a town that moves against the Chair's wishes leaves its street dark" {
  tab = resume(played(0, :seal, idle))
  expect tab.is_visible("The Good Sport")
  expect tab.count(css(".old-street .lit")) == 0 and tab.count(css("[data-work=exodus] .lit")) > 0
}

test "six sessions with nothing settled still end in thanks" {
  tab = resume(played(1, :seal, scheme))
  expect tab.is_visible("A Safe Pair of Hands") and tab.has_text(css(".speech"), "wrong to rush")
}

// The Soil Beds and the Survey are shelved twice, and the Cistern and the Infirmary once.
test "a bully's drawer is searched" {
  tab = resume(played(1, :seal, bully))
  expect tab.has_text(css(".speech"), "In 2 sessions,")
    and tab.has_text(css(".speech"), "found 4 measures")
}

test "a Chair who is removed by the vote that finishes their aim gets no thanks" {
  tab = resume(played(7, :seal, bully))
  expect works_in(tab).has(:dome)
  expect tab.texts(css(".legacy :is(.eyebrow, h2)")) == ["They noticed", "The Means and the End"]
  expect tab.is_visible("On the Removal of the Chair")
    and tab.has_text(css(".speech"), "The sky is shut out")
  expect tab.count(css("[data-expression=angry]")) == 9
}

test "a Chair who gets their aim unnoticed, and loses nobody, is The Invisible Hand" {
  tab = resume(played(373, :move, idle))
  expect works_in(tab).has(:exodus) and tab.count(css(".scar")) == 0
  expect tab.texts(css(".legacy :is(.eyebrow, h2)"))
    == ["You retire with honor", "The Invisible Hand"]
  expect tab.has_text(css(".speech"), "We live down the tunnel")
    and tab.has_text(css(".speech"), "not one household gave up")
  expect tab.count(css("[data-expression=pleased]")) == 9
}

test "a Chair who is saved by A Neutral Clerk has a last session with no forecast and no offer" {
  tab = resume(untouched(5, :aftermath))
  for label in ["Concede A Neutral Clerk", "Concede it", "Open session 6"] { proceed(tab, label) }
  expect tab.count(css(".forecast, .guess, .chalk")) == 0
  vote_through(tab)
  expect tab.count(css(".offers")) == 0
  proceed(tab, "Face the council")
  expect tab.has_text(css(".speech"), "conceded A Neutral Clerk")
}

test "each speech has its own words for a concession, and neither last screen has Resign" {
  (seed, session, title, words) = each(
    (0, 4, "The Good Sport", "When tempers rose, our Chair graciously conceded No Quiet Words."),
    (1, 5, "A Cautionary Tale", "You conceded No Quiet Words, and it wasn’t enough."),
  )
  var game = untouched(1, :aftermath, seed: seed)
  game.play(:concede(:no_quiet_words))
  proceed_to(edit game, :farewell)
  tab = resume(game)
  expect tab.is_visible("Session {session} of 6") and tab.is_visible(title)
  expect tab.has_text(css(".speech"), words)
  expect tab.texts(css(".top-bar button")) == ["How to play", "Minutes"]
}
