import test_tabs { css, open_tab }
import ./game { Game, Stage }
import ./visits { first_session, order_in, proceed, resume, tips_by_keyboard, vote_through }

with test_tabs

test "the town begins with nine lit houses, a hole in its roof and nothing built" {
  tab = open_tab("/")
  expect tab.count(css(".house.lit")) == 9
  expect tab.count(css(".daylight")) == 1 and tab.count(css(".work")) == 0
}

test "a game outlasts a reload" {
  tab = open_tab("/")
  expect tab.count(css(".aim")) == 3
  tab.click("Farm the light")
  before = tab.screen()
  tab.reload()
  expect tab.screen() == before and tab.count(css(".aim")) == 0
}

test "a save that can't be read leads to the first screen" {
  tab = open_tab("/")
  tab.store(:local, "term", `{"game":{"seed":"what"}}`)
  tab.reload()
  expect tab.is_visible("Seal the roof")
}

test "resigning asks first" {
  tab = first_session()
  tab.click("Resign")
  tab.click("Stay on")
  expect tab.is_visible("Session 1 of 6")
  tab.click("Resign")
  tab.click("Hand in the gavel")
  expect tab.is_visible("Seal the roof")
}

test "the handbook opens and closes" {
  tab = first_session()
  tab.click("How to play")
  expect tab.has_text(css("dialog"), "Move on with 7 stones or more, and you’re out.")
  expect tab.texts(css("dialog li b"))
    == ["The Open Drawer:", "One Question at a Time:", "No Quiet Words:", "A Neutral Clerk:"]
  expect tab.has_text(css("dialog"), "You can concede 2 a term")
  tab.press("escape")
  expect tab.count(css("dialog")) == 0
}

test "two tabs share one game, and one allowance of soundings" {
  set_time_limit(2m)
  first = first_session()
  second = open_tab("/")
  for (tab, name) in [(first, "Bram"), (second, "Cleo"), (first, "Dov")] {
    tab.click(name)
    tab.click("Sound out {name}")
  }

  second.click("Esme")
  expect second.is_disabled("Sound out Esme")
  second.click("Bundle Cistern")
  proceed(first, "Call the vote")
  expect order_in(second).is_empty() and second.is_visible("Next vote")
}

test "clicking at random never breaks the page" {
  set_time_limit(3m)
  first_session().run_random_steps(150)
}

test "each stage fits a phone" {
  tab = first_session()
  tab.resize(360, 740)
  tab.click("Bundle Cistern")
  tab.click("with Rock Nets")
  for step in ["Call the vote", "Next vote", "Next vote", "Declare the result", "Open session 2"] {
    expect not tab.overflows_horizontally(css("html"))
    proceed(tab, step)
  }
}

test "a double click on an aim doesn't land on the gavel that takes its place" {
  tab = open_tab("/")
  tab.click("Move the town")
  tab.click("Call the vote")
  expect order_in(tab).size == 5
}

test "a save whose votes have been doctored is refused" {
  tab = first_session()
  vote_through(tab)
  saved = tab.stored(:local, "term") else panic("the game is saved after every move")
  tab.store(:local, "term", saved.replace(`"votes":["challenger"`, `"votes":["holder"`))
  tab.reload()
  expect tab.count(css(".aim")) == 3
}

// The initials on the paper are left out, since their tips only spell out which side they stand on.
test "whatever a tooltip tells the mouse, one tells the keyboard" {
  set_time_limit(2m)
  var game = Game(0, :seal)
  while not game.agenda.order.has(:single(:exodus)) { game.play(:proceed) }
  stage = each(Stage.planning, :voting(1), :aftermath, :farewell)
  while game.stage != stage { game.play(:proceed) }
  tab = resume(game)
  expect tab.count(css(".work[data-tip]")) > 0 and tab.count(css(".scar[data-tip]")) > 0
  tips = tips_by_keyboard(tab)
  told = tips + tips.flat_map(tip => tip.split_text(" › ").list().map(step => Text(step)))
  untold = "[data-tip]:not(.initial)" + told.map(tip => ":not([data-tip=\"{tip}\"])").join("")
  expect tab.count(css(untold)) == 0
}
