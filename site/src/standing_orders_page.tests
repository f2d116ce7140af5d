// The page in a session that an order binds. The rules are in concession_rules.tests.
import test_tabs { BrowserTab, css }
import ./game { Game }
import ./standing_orders { StandingOrder }
import ./visits { bound_by, order_in, proceed, resume, vote_through }

with test_tabs

fn shows(tab: BrowserTab, selector: Str) -> Bool { tab.count(css(selector)) > 0 }

test "each order takes away its own power and no other, and is named while planning" {
  order = StandingOrder.all[each(0..4)]
  tab = bound_by(order)
  expect tab.texts(css(".in-force")) == ["In force: {order.title} ({order.cost})."]
  expect shows(tab, "[aria-label^=Shelve]") == (order != :open_drawer)
  expect shows(tab, "[aria-label^=Bundle]") == (order != :one_question)
  expect shows(tab, "[aria-label^=Split]") == (order != :one_question)
  expect shows(tab, ".ask") == (order != :no_quiet_words)
  for part in [".guess", ".initial", ".forecast", ".outlook", ".chalk"] {
    expect shows(tab, part) == (order != :neutral_clerk)
  }

  expect tab.count(css(".opener")) == 1 and tab.count(css(".ranking li")) == order_in(tab).size
}

test "both orders are named, and none is before a concession" {
  expect not shows(resume(Game(1, :seal)), ".in-force")
  tab = bound_by(:open_drawer)
  tab.click("Split Rock Nets + Infirmary")
  vote_through(tab)
  expect tab.has_text(css(".terms"), "1 concession left.")
  for label in ["Concede No Quiet Words", "Concede it", "Open session 3"] { proceed(tab, label) }
  expect tab.texts(css(".in-force")) == [
    "In force: The Open Drawer (nothing can be shelved) and No Quiet Words (nobody can be sounded out).",
  ]
  expect tab.is_visible("You conceded No Quiet Words, so Agda can’t be sounded out.")
  expect not shows(tab, ".ask, [aria-label^=Shelve]")
}

test "under One Question at a Time, the clerk's paper comes unbundled" {
  expect order_in(bound_by(:one_question))
    == ["Do Nothing", "Rock Nets", "Soil Beds", "Bridge", "Infirmary"]
}

fn interviews_with_cleo(tab: BrowserTab) -> List<Text> {
  ["Cleo", "Sound out Cleo"].flat_map(label => {
    tab.click(label)
    tab.texts(css(".interview"))
  })
}

test "a neutral clerk still shows guessed and sounded rankings" {
  usual = interviews_with_cleo(bound_by(:open_drawer))
  expect usual[0].contains("The clerk’s guess") and usual[1].contains("True ranking")
  expect interviews_with_cleo(bound_by(:neutral_clerk)) == usual
}

test "a neutral clerk makes no remark on an upset" {
  order = each(StandingOrder.open_drawer, :neutral_clerk)
  tab = bound_by(order)
  proceed(tab, "Call the vote")
  while tab.is_visible("Next vote") { proceed(tab, "Next vote") }
  expect shows(tab, ".upset") == (order != :neutral_clerk)
}
