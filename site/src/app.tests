import test_tabs
import ./visits { first_session }

with test_tabs

test "clicking at random never breaks the page" {
  set_time_limit(3m)
  first_session().run_random_steps(150)
}
