import test_tabs { BrowserTab, css, wait }
import ./agenda { Change }
import ./game { Game }
import ./visits {
  Screen, first_session, laptop, phone, proceed, resume, save_of, works_in, write_save,
}

with test_tabs

test "each tally is the nine votes, cast from the true rankings and not the clerk's" {
  tab = first_session()
  proceed(tab, "Call the vote")
  expect tab.texts(css(".lobby strong")) == ["4", "5"]
  expect tab.texts(css(".lobby .label")) == ["Do Nothing", "Rock Nets"]
  expect tab.texts(css(".voter.won")) == ["Agda", "Bram", "Gwen", "Hob", "Ines"]
  expect tab.texts(css(".waiting")) == ["Soil Beds", "Survey", "Cistern"]
  for _ in 0..3 { proceed(tab, "Next vote") }
  expect tab.texts(css(".count")) == [
    "4 Do Nothing Cleo, Dov, Esme and Fitz",
    "5 Rock Nets Agda, Bram, Gwen, Hob and Ines",
    "5 Rock Nets Agda, Bram, Gwen, Hob and Ines",
    "4 Soil Beds Cleo, Dov, Esme and Fitz",
    "3 Rock Nets Agda, Bram and Ines",
    "6 Survey Cleo, Dov, Esme, Fitz, Gwen and Hob",
    "5 Survey Dov, Fitz, Gwen, Hob and Ines",
    "4 Cistern Agda, Bram, Cleo and Esme",
  ]
  expect works_in(tab).is_empty() and tab.count(css(".upset")) == 0
  proceed(tab, "Declare the result")
  expect works_in(tab) == [:survey]
}

test "the two sides stand apart, in their seating order" {
  votes = List.filled_by(9, seat => if seat % 3 == 0 { Side.challenger } else { Side.holder })
  division = Division { holder: :nothing, challenger: :single(:nets), votes }
  expect Member.all.map(member => standing_place(division, member)) == [7, 0, 1, 8, 2, 3, 9, 4, 5]
}

test "Cleo's secret upsets the forecast that the nets beat the cistern" {
  tab = first_session()
  for title in ["Soil Beds", "Survey"] { tab.click("Shelve {title}") }
  expect tab.is_visible("Should lose to Rock Nets, 4–5")
  proceed(tab, "Call the vote")
  proceed(tab, "Next vote")
  expect tab.texts(css(".lobby.won .label")) == ["Cistern"] and tab.count(css(".upset")) == 1
}

// Both sides' tallies and the whole gavel are in the window, and the gavel covers neither.
fn check_vote_is_in_view(tab: BrowserTab, screen: Screen) {
  (tally, gavel) = (tab.bounding_box(css(".lobbies")), tab.bounding_box(css(".gavel")))
  for box in [tally, gavel] {
    expect box.y >= 0.0 and box.y + box.height <= F64(screen.height)
  }

  expect not tally.overlaps(gavel)
}

test "each vote is in view on a phone that's held sideways, or a laptop that's zoomed to 200%" {
  set_time_limit(2m)
  screen =
    each(phone(844, 390), phone(667, 375), phone(915, 412), Screen { width: 683, height: 384 })
  tab = resume(Game(1, :seal), screen: screen)
  for (label, tally) in [
    ("Call the vote", "4 Do Nothing, 5 Rock Nets"),
    ("Next vote", "5 Rock Nets, 4 Soil Beds"),
    ("Next vote", "3 Rock Nets, 6 Survey"),
    ("Next vote", "5 Survey, 4 Cistern"),
  ] {
    proceed(tab, label)
    expect tab.texts(css(".lobby")).join(", ") == tally
    check_vote_is_in_view(tab, screen)
  }
}

// Two bundles make the tallest tallies. The widths are on both sides of each change of layout.
test "each vote is in view in a window of any shape, wherever the page had been scrolled to" {
  set_time_limit(3m)
  var game = Game(1, :seal)
  for change in [Change.bundle(:nets, :cistern), :bundle(:beds, :survey)] {
    game.play(:arrange(change))
  }

  has_touch = each(true, false)
  tab = resume(game, screen: Screen { ..laptop, has_touch })
  tab.set_frame_rate(4)
  for width in [320, 620, 700, 980, 981, 1920] {
    for height in [260, 400, 560, 900] {
      tab.resize(width, height)
      write_save(tab, save_of(game))
      for (label, scrolled) in [("Call the vote", 5000.0), ("Next vote", -5000.0)] {
        tab.focus(label)
        tab.scroll_by(css("html"), 0.0, scrolled)
        tab.press("enter")
        wait(500ms)
        check_vote_is_in_view(tab, Screen { width, height })
      }

      expect tab.is_focused("Declare the result")
    }
  }
}
