import test_tabs { css }
import ./game { Game }
import ./visits { first_session, order_in, proceed, resume }

with test_tabs

test "clicking at random never breaks the page" {
  set_time_limit(3m)
  first_session().run_random_steps(150)
}

test "README.md's first session can be played whatever the seed" {
  set_time_limit(2m)
  tab = resume(Game(each(0, 1, 77, 999_999), :seal))
  expect order_in(tab).size == 5
  tab.click("Sound out Agda")
  tab.drag("Move Rock Nets", css(".forecast"))
  expect order_in(tab).last() == "Rock Nets"
  for label in ["Call the vote", "Next vote", "Next vote", "Next vote", "Declare the result"] {
    proceed(tab, label)
  }

  expect tab.is_visible("The Nether Flue Echo")
}
