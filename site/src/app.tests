import test_tabs { css, open_tab }
import ./visits { first_session, open_save, order_in, proceed, save_in, vote_through, write_save }

with test_tabs

test "a game outlasts a reload" {
  tab = open_tab("/")
  expect tab.count(css(".aim")) == 3
  tab.click("Farm the light")
  before = tab.screen()
  tab.reload()
  expect tab.screen() == before and tab.count(css(".aim")) == 0
}

test "a save that can't be read leads to the first screen" {
  tab = open_save(`{"game":{"seed":"what"}}`)
  expect tab.is_visible("Seal the roof")
}

test "two tabs share one game, and one allowance of soundings" {
  set_time_limit(2m)
  first = first_session()
  second = open_tab("/")
  for (tab, name) in [(first, "Bram"), (second, "Cleo"), (first, "Dov")] {
    tab.click(name)
    tab.click("Sound out {name}")
  }

  second.click("Esme")
  expect second.is_disabled("Sound out Esme")
  second.click("Bundle Cistern")
  proceed(first, "Call the vote")
  expect order_in(second).is_empty() and second.is_visible("Next vote")
}

test "clicking at random never breaks the page" {
  set_time_limit(3m)
  first_session().run_random_steps(150)
}

test "a save whose votes have been doctored is refused" {
  tab = first_session()
  vote_through(tab)
  saved = save_in(tab) else panic("the game is saved after every move")
  write_save(tab, saved.replace(`"votes":["challenger"`, `"votes":["holder"`))
  tab.reload()
  expect tab.count(css(".aim")) == 3
}
