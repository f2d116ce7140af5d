// The one game that all tabs share. What makes a save readable is tested in saves.tests.
import test_tabs { css, open_tab, role, wait }
import ./chairs { untouched }
import ./game { Game }
import ./saves { old_voting }
import ./visits {
  first_session, give_up, offers_in, order_in, proceed, resume, save_in, save_of, vote_through,
  write_save,
}

with test_tabs

test "a game outlasts a reload" {
  tab = open_tab("/")
  expect tab.count(css(".aim")) == 3
  tab.click("Farm the light")
  before = tab.screen()
  tab.reload()
  expect tab.screen() == before and tab.count(css(".aim")) == 0
}

test "two tabs share one game, and one allowance of soundings" {
  set_time_limit(2m)
  first = first_session()
  second = open_tab("/")
  for (tab, name) in [(first, "Bram"), (second, "Cleo"), (first, "Dov")] {
    tab.click(name)
    tab.click("Sound out {name}")
  }

  second.click("Esme")
  expect second.is_disabled("Sound out Esme")
  second.click("Bundle Cistern")
  proceed(first, "Call the vote")
  expect order_in(second).is_empty() and second.is_visible("Next vote")
}

test "a question left open in one tab can't resign a town begun in another" {
  (first, second) = (first_session(), open_tab("/"))
  first.click("Resign")
  for label in ["Resign", "Hand in the gavel", "Farm the light"] { proceed(second, label) }
  first.click("Hand in the gavel")
  for tab in [first, second] { expect tab.texts(css("dt:has(em)")) == ["Farm your aim"] }
}

test "picking an aim in a tab that was asleep doesn't erase a game from another" {
  tab = open_tab("/")
  write_save(tab, old_voting, is_heard: false)
  tab.click("Farm the light")
  expect tab.texts(css(".session")) == ["Session 2 of 6"]
}

// Each kind of change to the save: the game that's on the screen, and the clicks that change it.
fn changes_to_the_save() -> List<(Game?, List<Text>)> {
  [
    (none, ["Farm the light"]),
    (untouched(1, :planning), ["Sound out Agda"]),
    (untouched(1, :planning), ["Shelve Soil Beds"]),
    (untouched(1, :planning), ["Call the vote"]),
    (untouched(1, :planning), ["Resign", "Hand in the gavel"]),
    (untouched(1, :voting(1)), ["Next vote"]),
    (untouched(1, :aftermath), ["Open session 2"]),
    (untouched(1, :aftermath), ["Concede The Open Drawer", "Concede it"]),
    (untouched(5, :aftermath), ["Face the council", "Accept removal"]),
    (untouched(5, :farewell), ["Chair another council"]),
  ]
}

test "a tab that has fallen behind catches up, and changes nothing that it hadn't shown" {
  (shown, clicks) = changes_to_the_save()[each(0..changes_to_the_save().size)]
  newest = each(untouched(2, :planning), Game(2, :farm))
  tab = resume(shown)
  write_save(tab, save_of(newest), is_heard: false)
  for label in clicks { proceed(tab, label) }
  expect save_in(tab) == save_of(newest)
  expect order_in(tab) == newest.agenda.order.map(proposal => proposal.title())
}

test "a tab that hasn't seen one concession can't make another" {
  first = resume(untouched(1, :aftermath))
  second = open_tab("/")
  wait(500ms)

  // Only a save that's written unheard leaves a tab behind, so the first tab's is played again.
  give_up(first, :open_drawer)
  conceded = save_in(first)
  write_save(second, save_of(untouched(1, :aftermath)))
  write_save(second, conceded, is_heard: false)
  give_up(second, :no_quiet_words)
  expect save_in(second) == conceded
  for tab in [first, second] {
    expect tab.texts(css(".terms b")) == ["You conceded The Open Drawer."]
    expect offers_in(tab).is_empty()
  }
}

test "a game goes on, with a warning, when the browser can't save it" {
  tab = first_session()
  tab.set_storage_full(true)
  vote_through(tab)
  expect tab.texts(css(".gazette h2")) == ["Carried 5–4: Survey"]
  expect tab.has_text(role(:alert), "couldn't be saved")
}
