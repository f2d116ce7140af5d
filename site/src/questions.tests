import test_tabs { BoundingBox, BrowserTab, css, open_tab, wait }
import ./chairs { untouched }
import ./standing_orders { StandingOrder }
import ./visits {
  Screen, give_up, jar_gauge_in, laptop, offers_in, phone, proceed, resume, save_in, vote_through,
}

with test_tabs

// Presses the middle of a place in the window, whatever has come to be there.
fn press_at(tab: BrowserTab, screen: Screen, place: BoundingBox) {
  front = css(if tab.count(css("dialog")) > 0 { "dialog" } else { "html" })
  corner = tab.bounding_box(front)
  x = place.x + place.width / 2.0 - corner.x
  y = place.y + place.height / 2.0 - corner.y
  if screen.has_touch {
    tab.finger_down(front, x, y)
    tab.finger_up()
  } else {
    tab.point_at(front, x, y)
    tab.pointer_down()
    tab.pointer_up()
  }
}

test "ten taps in the gavel's place concede nothing" {
  set_time_limit(2m)
  screen = each(phone(390, 664), phone(390, 844), phone(360, 740))
  tab = resume(Game(1, :seal), screen: screen)
  proceed(tab, "Call the vote")
  gavel = tab.bounding_box(css(".gavel"))
  for _ in 0..10 {
    press_at(tab, screen, gavel)
    wait(550ms)
  }

  expect jar_gauge_in(tab) == "2 of 7" and offers_in(tab).size == 4
}

test "more clicks on “Declare the result” don't remove the Chair, and a reload leaves the offers" {
  set_time_limit(2m)
  tab = resume(untouched(5, :voting(4)), screen: laptop)
  gavel = tab.bounding_box(css(".gavel"))
  for _ in 0..each(2, 10) {
    press_at(tab, laptop, gavel)
    wait(460ms)
  }

  expect not tab.is_visible("A Cautionary Tale")
  tab.reload()
  expect jar_gauge_in(tab) == "7 of 7" and offers_in(tab).size == 4
}

test "nor do ten presses of Enter" {
  tab = resume(untouched(5, :voting(4)), screen: laptop)
  tab.focus("Declare the result")
  for _ in 0..10 {
    tab.press("enter")
    wait(460ms)
  }

  expect not tab.is_visible("A Cautionary Tale")
  tab.reload()
  expect jar_gauge_in(tab) == "7 of 7" and offers_in(tab).size == 4
}

test "each offer asks about its own order and cost, and a yes concedes that one" {
  order = StandingOrder.all[each(0..4)]
  tab = resume(untouched(1, :aftermath))
  proceed(tab, "Concede {order.title}")
  expect tab.texts(css("dialog :is(h2, p)")) == [
    "Concede {order.title}?",
    "From session 2 until your term ends, {order.cost}. This can’t be taken back.",
  ]
  expect jar_gauge_in(tab) == "2 of 7"
  proceed(tab, "Concede it")
  expect jar_gauge_in(tab) == "0 of 7"
    and tab.texts(css(".terms b")) == ["You conceded {order.title}."]
}

test "facing the council asks while a concession could save the term, and a yes ends it" {
  tab = resume(untouched(5, :aftermath), screen: phone(390, 664))
  proceed(tab, "Face the council")
  expect tab.has_text(css("dialog"), "the Chair will be removed")
  proceed(tab, "Accept removal")
  expect tab.is_visible("A Cautionary Tale") and tab.bounding_box(css(".top-bar")).y == 0.0
}

test "declining, Escape or a reload changes nothing, and leaves the offers open" {
  set_time_limit(2m)
  tab = resume(untouched(5, :aftermath))
  before = (tab.screen(), save_in(tab))
  proceed(tab, each("Concede No Quiet Words", "Face the council"))
  expect tab.count(css("dialog")) == 1
  match each(0..3) {
    0 => tab.click("Go back")
    1 => tab.press("escape")
    else => tab.reload()
  }

  wait(500ms)
  expect (tab.screen(), save_in(tab)) == before
  give_up(tab, :no_quiet_words)
  expect jar_gauge_in(tab) == "3 of 7"
  proceed(tab, "Open session 6")
  expect tab.is_visible("Session 6 of 6") and tab.count(css("dialog")) == 0
}

test "a yes concedes nothing once another tab has moved on, even to a result with that offer" {
  set_time_limit(2m)
  (first, second) = (resume(untouched(1, :aftermath)), open_tab("/"))
  proceed(first, "Concede No Quiet Words")
  proceed(second, "Open session 2")
  if each(false, true) {
    second.click("Split Rock Nets + Infirmary")
    vote_through(second)
    expect offers_in(second).has("No Quiet Words")
  }

  newest = save_in(second)
  proceed(first, each("Concede it", "Go back"))
  expect save_in(first) == newest and first.is_visible("Session 2 of 6")
}

test "a yes to being removed does nothing once another tab has conceded" {
  (first, second) = (resume(untouched(5, :aftermath)), open_tab("/"))
  proceed(first, "Face the council")
  give_up(second, :neutral_clerk)
  proceed(first, "Accept removal")
  for tab in [first, second] { expect tab.is_visible("Open session 6") }
}

test "Enter, Space or a held key never says yes, at any pace" {
  set_time_limit(2m)
  tab = resume(untouched(5, :aftermath))
  saved = save_in(tab)
  tab.focus(each("Face the council", "Concede The Open Drawer"))
  key = each("enter", "space")
  for gap in [0ms, 100ms, 460ms, 2s] {
    tab.key_down(key)
    for _ in 0..3 { tab.key_repeat(key) }
    tab.key_up(key)
    for _ in 0..3 {
      wait(gap)
      tab.press(key)
    }
  }

  expect save_in(tab) == saved
}

test "declining gives the focus back, and the next question starts at “Go back” again" {
  tab = resume(untouched(5, :aftermath))
  label = each("Face the council", "Concede The Open Drawer")
  tab.focus(label)
  for _ in 0..2 {
    tab.press("enter")
    expect tab.is_focused("Go back")
    for key in ["tab", "escape"] { tab.press(key) }
    expect tab.is_focused(label)
  }
}

// The gavel is at its highest when the page is scrolled to its end.
test "on any screen, a question's yes is in view, and above any place where the gavel can be" {
  set_time_limit(3m)
  tab = resume(untouched(5, :aftermath), screen: Screen { ..laptop, has_touch: each(true, false) })
  sizes = [
    (320, 568), (390, 664), (390, 844), (568, 260), (667, 375), (683, 384), (844, 390), (900, 1700),
    (1024, 300), (1366, 768), (1200, 1700), (2160, 3840),
  ]
  for (width, height) in sizes {
    tab.resize(width, height)
    tab.scroll_by(css("html"), 0.0, 5000.0)
    gavel = tab.bounding_box(css(".gavel"))
    expect gavel.y + gavel.height <= F64(height)
    for label in ["Face the council", "Concede One Question at a Time"] {
      proceed(tab, label)
      (question, yes) = (tab.bounding_box(css("dialog")), tab.bounding_box(css("dialog .danger")))
      expect question.y >= 0.0 and question.y + question.height <= gavel.y
      expect yes.y + yes.height <= question.y + question.height
      tab.press("escape")
    }
  }
}
