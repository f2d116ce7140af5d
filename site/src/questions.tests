// The questions that come before a concession, and before a removal that one could prevent.
import test_tabs { BoundingBox, BrowserTab, css, wait }
import ./chairs { untouched }
import ./game { Game }
import ./visits { Screen, laptop, offers_in, phone, proceed, resume_on }

with test_tabs

fn stones_in(tab: BrowserTab) -> Text { tab.texts(css(".suspicion dd")).join("") }

// The game with seed 1, with this session's result still to be declared.
fn before_result(session: Int) -> Game {
  var game = untouched(session - 1)
  while game.stage != :voting(game.agenda.order.size - 1) { game.play(:proceed) }
  game
}

// Presses the middle of a place in the window, whatever has come to be there.
fn press_at(tab: BrowserTab, screen: Screen, place: BoundingBox) {
  page = css("html")
  x = place.x + place.width / 2.0
  y = place.y + place.height / 2.0 - tab.bounding_box(page).y
  if screen.has_touch {
    tab.finger_down(page, x, y)
    tab.finger_up()
  } else {
    tab.point_at(page, x, y)
    tab.pointer_down()
    tab.pointer_up()
  }
}

test "ten taps in the gavel's place concede nothing" {
  set_time_limit(2m)
  screen = each(phone(390, 664), phone(390, 844), phone(360, 740))
  tab = resume_on(screen, Game(1, :seal))
  proceed(tab, "Call the vote")
  gavel = tab.bounding_box(css(".gavel"))
  for _ in 0..10 {
    press_at(tab, screen, gavel)
    wait(550ms)
  }

  expect stones_in(tab) == "2 of 7" and offers_in(tab).size == 4
}

test "more clicks on “Declare the result” don't remove the Chair, and a reload leaves the offers" {
  set_time_limit(2m)
  tab = resume_on(laptop, before_result(5))
  gavel = tab.bounding_box(css(".gavel"))
  for _ in 0..each(2, 10) {
    press_at(tab, laptop, gavel)
    wait(460ms)
  }

  expect not tab.is_visible("A Cautionary Tale")
  tab.reload()
  expect stones_in(tab) == "7 of 7" and offers_in(tab).size == 4
}

test "nor do ten presses of Enter" {
  tab = resume_on(laptop, before_result(5))
  tab.focus("Declare the result")
  for _ in 0..10 {
    tab.press("enter")
    wait(460ms)
  }

  expect not tab.is_visible("A Cautionary Tale")
  tab.reload()
  expect stones_in(tab) == "7 of 7" and offers_in(tab).size == 4
}
