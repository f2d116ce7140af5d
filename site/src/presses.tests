// Stray presses, and the guards against them.
import test_tabs { BoundingBox, BrowserTab, css, open_tab, wait }
import ./chairs { untouched }
import ./game { Game }
import ./visits {
  Screen, first_session, jar_gauge_in, laptop, offers_in, order_in, phone, proceed, resume, save_in,
}

with test_tabs

test "a double click on an aim doesn't land on the gavel that takes its place" {
  tab = open_tab("/")
  tab.click("Move the town")
  tab.click("Call the vote")
  expect order_in(tab).size == 5
}

test "a double click on an aim doesn't call the vote in a second term either" {
  tab = resume(untouched(5, :aftermath))
  for label in ["Face the council", "Accept removal", "Chair another council"] {
    proceed(tab, label)
  }

  tab.click("Move the town")
  tab.click("Call the vote")
  expect order_in(tab).size == 5
}

test "a double click takes one vote, and a reload goes on from the same one" {
  tab = first_session()
  tab.double_click("Call the vote")
  expect tab.count(css(".proceedings li")) == 1
  tab.reload()
  expect tab.count(css(".proceedings li")) == 1 and tab.count(css(".order")) == 0
}

test "an order can be conceded on a phone, but not by a tap that was meant for the gavel" {
  tab = resume(untouched(1, :voting(4)), screen: phone(360, 740))
  tab.tap("Declare the result")
  tab.tap("Concede The Open Drawer")
  expect offers_in(tab).size == 4 and not tab.overflows_horizontally(css("html"))
  expect tab.count(css("dialog")) == 0
  for label in ["Concede A Neutral Clerk", "Concede it"] {
    wait(500ms)
    tab.tap(label)
  }

  tab.tap("Open session 2")
  expect tab.has_text(css(".terms"), "You conceded A Neutral Clerk.")
}

test "a double click on the gavel never concedes, though an offer comes under the pointer" {
  tab = resume(untouched(1, :voting(4)), screen: phone(360, 740))
  gavel = tab.bounding_box(css(".gavel"))
  gap = each(50ms, 300ms)
  tab.point_at(css(".gavel"), 100.0, gavel.height / 2.0)
  for _ in 0..2 {
    tab.pointer_down()
    tab.pointer_up()
    wait(gap)
  }

  pointer = BoundingBox { ..gavel, y: gavel.y + gavel.height / 2.0, height: 1.0 }
  expect tab.bounding_boxes(css(".offer")).any(offer => offer.overlaps(pointer))
  expect offers_in(tab).size == 4 and tab.count(css("dialog")) == 0
}

// Presses the middle of a place in the window, whatever has come to be there.
fn press_at(tab: BrowserTab, screen: Screen, place: BoundingBox) {
  front = css(if tab.count(css("dialog")) > 0 { "dialog" } else { "html" })
  corner = tab.bounding_box(front)
  x = place.x + place.width / 2.0 - corner.x
  y = place.y + place.height / 2.0 - corner.y
  if screen.has_touch {
    tab.finger_down(front, x, y)
    tab.finger_up()
  } else {
    tab.point_at(front, x, y)
    tab.pointer_down()
    tab.pointer_up()
  }
}

test "ten taps in the gavel's place concede nothing" {
  set_time_limit(2m)
  screen = each(phone(390, 664), phone(390, 844), phone(360, 740))
  tab = resume(Game(1, :seal), screen: screen)
  proceed(tab, "Call the vote")
  gavel = tab.bounding_box(css(".gavel"))
  for _ in 0..10 {
    press_at(tab, screen, gavel)
    wait(550ms)
  }

  expect jar_gauge_in(tab) == "2 of 7" and offers_in(tab).size == 4
}

test "more clicks on “Declare the result” don't remove the Chair, and a reload leaves the offers" {
  set_time_limit(2m)
  tab = resume(untouched(5, :voting(4)), screen: laptop)
  gavel = tab.bounding_box(css(".gavel"))
  for _ in 0..each(2, 10) {
    press_at(tab, laptop, gavel)
    wait(460ms)
  }

  expect not tab.is_visible("A Cautionary Tale")
  tab.reload()
  expect jar_gauge_in(tab) == "7 of 7" and offers_in(tab).size == 4
}

test "ten presses of Enter on “Declare the result” don't remove the Chair, and leave the offers" {
  tab = resume(untouched(5, :voting(4)), screen: laptop)
  tab.focus("Declare the result")
  for _ in 0..10 {
    tab.press("enter")
    wait(460ms)
  }

  expect not tab.is_visible("A Cautionary Tale")
  tab.reload()
  expect jar_gauge_in(tab) == "7 of 7" and offers_in(tab).size == 4
}

test "Enter, Space or a held key never says yes, at any pace" {
  set_time_limit(2m)
  tab = resume(untouched(5, :aftermath))
  saved = save_in(tab)
  tab.focus(each("Face the council", "Concede The Open Drawer"))
  key = each("enter", "space")
  for gap in [0ms, 100ms, 460ms, 2s] {
    tab.key_down(key)
    for _ in 0..3 { tab.key_repeat(key) }
    tab.key_up(key)
    for _ in 0..3 {
      wait(gap)
      tab.press(key)
    }
  }

  expect save_in(tab) == saved
}

// The gavel is at its highest when the page is scrolled to its end.
test "on any screen, a question's yes is in view, and above any place where the gavel can be" {
  set_time_limit(3m)
  tab = resume(untouched(5, :aftermath), screen: Screen { ..laptop, has_touch: each(true, false) })
  sizes = [
    (320, 568), (390, 664), (390, 844), (568, 260), (667, 375), (683, 384), (844, 390), (900, 1700),
    (1024, 300), (1366, 768), (1200, 1700), (2160, 3840),
  ]
  for (width, height) in sizes {
    tab.resize(width, height)
    tab.scroll_by(css("html"), 0.0, 5000.0)
    gavel = tab.bounding_box(css(".gavel"))
    expect gavel.y + gavel.height <= F64(height)
    for label in ["Face the council", "Concede One Question at a Time"] {
      proceed(tab, label)
      (question, yes) = (tab.bounding_box(css("dialog")), tab.bounding_box(css("dialog .danger")))
      expect question.y >= 0.0 and question.y + question.height <= gavel.y
      expect yes.y + yes.height <= question.y + question.height
      tab.press("escape")
    }
  }
}
