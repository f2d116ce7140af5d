import test_tabs { css, open_tab, wait }
import ./chairs { untouched }
import ./standing_orders { StandingOrder }
import ./visits {
  first_session, give_up, jar_gauge_in, offers_in, phone, proceed, resume, save_in, vote_through,
}

with test_tabs

test "each offer asks about its own order and cost, and a yes concedes that one" {
  order = StandingOrder.all[each(0..4)]
  tab = resume(untouched(1, :aftermath))
  proceed(tab, "Concede {order.title}")
  expect tab.texts(css("dialog :is(h2, p)")) == [
    "Concede {order.title}?",
    "From session 2 until your term ends, {order.cost}. This can’t be taken back.",
  ]
  expect jar_gauge_in(tab) == "2 of 7"
  proceed(tab, "Concede it")
  expect jar_gauge_in(tab) == "0 of 7"
    and tab.texts(css(".terms b")) == ["You conceded {order.title}."]
}

test "facing the council asks while a concession could save the term, and a yes ends it" {
  tab = resume(untouched(5, :aftermath), screen: phone(390, 664))
  proceed(tab, "Face the council")
  expect tab.has_text(css("dialog"), "the Chair will be removed")
  proceed(tab, "Accept removal")
  expect tab.is_visible("A Cautionary Tale") and tab.bounding_box(css(".top-bar")).y == 0.0
}

test "declining, Escape or a reload changes nothing, and leaves the offers open" {
  set_time_limit(2m)
  tab = resume(untouched(5, :aftermath))
  before = (tab.screen(), save_in(tab))
  proceed(tab, each("Concede No Quiet Words", "Face the council"))
  expect tab.count(css("dialog")) == 1
  match each(0..3) {
    0 => tab.click("Go back")
    1 => tab.press("escape")
    else => tab.reload()
  }

  wait(500ms)
  expect (tab.screen(), save_in(tab)) == before
  give_up(tab, :no_quiet_words)
  expect jar_gauge_in(tab) == "3 of 7"
  proceed(tab, "Open session 6")
  expect tab.is_visible("Session 6 of 6") and tab.count(css("dialog")) == 0
}

test "a yes concedes nothing once another tab has moved on, even to a result with that offer" {
  set_time_limit(2m)
  (first, second) = (resume(untouched(1, :aftermath)), open_tab("/"))
  proceed(first, "Concede No Quiet Words")
  proceed(second, "Open session 2")
  if each(false, true) {
    second.click("Split Rock Nets + Infirmary")
    vote_through(second)
    expect offers_in(second).has("No Quiet Words")
  }

  newest = save_in(second)
  proceed(first, each("Concede it", "Go back"))
  expect save_in(first) == newest and first.is_visible("Session 2 of 6")
}

test "a yes to being removed does nothing once another tab has conceded" {
  (first, second) = (resume(untouched(5, :aftermath)), open_tab("/"))
  proceed(first, "Face the council")
  give_up(second, :neutral_clerk)
  proceed(first, "Accept removal")
  for tab in [first, second] { expect tab.is_visible("Open session 6") }
}

test "declining gives the focus back, and the next question starts at “Go back” again" {
  tab = resume(untouched(5, :aftermath))
  label = each("Face the council", "Concede The Open Drawer")
  tab.focus(label)
  for _ in 0..2 {
    tab.press("enter")
    expect tab.is_focused("Go back")
    for key in ["tab", "escape"] { tab.press(key) }
    expect tab.is_focused(label)
  }
}

test "resigning asks first" {
  tab = first_session()
  tab.click("Resign")
  tab.click("Stay on")
  expect tab.is_visible("Session 1 of 6")
  tab.click("Resign")
  tab.click("Hand in the gavel")
  expect tab.is_visible("Seal the roof")
}
