// "Same as last time" on the page. Its rules are tested in repeats.tests.
import test_tabs { BrowserTab, css, open_tab, wait }
import ./chairs { untouched }
import ./game { Game }
import ./repeats { many_later_sessions }
import ./standing_orders { StandingOrder }
import ./visits {
  bound_by, drawer_in, first_session, give_up, order_in, phone, proceed, resume, save_in, save_of,
  vote_through, write_save,
}

with test_tabs

const button = "Same as last time"
const as_asked = "Arranged as last time, with this session’s business."

// What the button gives in session 2, after an untouched session 1.
const unbundled: List<Text> = ["Do Nothing", "Rock Nets", "Soil Beds", "Bridge", "Infirmary"]

fn line_in(tab: BrowserTab) -> Text { tab.texts(css(".repeated[role=status]")).join("") }

test "the button is only there while planning, from session 2" {
  tab = first_session()
  expect not tab.is_visible(button)
  vote_through(tab)
  expect not tab.is_visible(button)
  proceed(tab, "Open session 2")
  expect tab.is_visible(button) and line_in(tab) == ""
  tab.click(button)
  expect line_in(tab) == as_asked
  for label in ["Call the vote", "Next vote", "Next vote", "Next vote", "Declare the result"] {
    proceed(tab, label)
    expect not tab.is_visible(button) and not tab.is_visible(as_asked)
  }

  proceed(tab, "Open session 3")
  expect tab.is_visible(button) and line_in(tab) == ""
}

test "the forecast and the vote follow the repeated paper" {
  tab = resume(untouched(2, :planning))
  expect order_in(tab) == ["Do Nothing", "Rock Nets + Infirmary", "Soil Beds", "Bridge"]
  tab.click(button)
  expect order_in(tab) == unbundled and tab.texts(css(".forecast p")).first() == "Bridge passes."
  expect tab.attribute(css(".chalk"), "data-planned") == "bridge"
  vote_through(tab)
  expect tab.has_text(css(".gazette h2"), "Infirmary")
  expect tab.has_text(css(".gazette .alarm"), "Agda, Bram, Dov and Esme")
}

test "the clerk's bundle is repeated, and a later change takes the line away for good" {
  tab = resume(untouched(3, :planning))
  repeated: List<Text> = ["Do Nothing", "Rock Nets + Bathhouse", "Sun Mirrors", "Bridge"]
  tab.click(button)
  expect order_in(tab) == repeated and line_in(tab) == as_asked
  tab.click("Split Rock Nets + Bathhouse")
  expect order_in(tab) == ["Do Nothing", "Rock Nets", "Bathhouse", "Sun Mirrors", "Bridge"]
  expect line_in(tab) == ""
  for label in ["Bundle Rock Nets", "with Bathhouse"] { proceed(tab, label) }
  expect order_in(tab) == repeated and line_in(tab) == ""
  tab.click(button)
  expect line_in(tab) == as_asked
}

test "the line stays while the paper does, and the hint comes back when it goes" {
  tab = resume(untouched(2, :planning))
  tab.click(button)
  tab.click("Sound out Agda")
  wait(1m)
  expect line_in(tab) == as_asked and not tab.is_visible(css(".lead .hint"))
  open_tab("/").click("Shelve Bridge")
  expect line_in(tab) == "" and tab.is_visible(css(".lead .hint"))
}

test "the drawer is repeated in its order, and outlasts a reload" {
  tab = first_session()
  for label in ["Shelve Survey", "Shelve Soil Beds"] { proceed(tab, label) }
  vote_through(tab)
  expect tab.has_text(css(".gazette h2"), "Cistern")
  proceed(tab, "Open session 2")
  tab.click(button)
  for _ in 0..2 {
    expect order_in(tab) == ["Do Nothing", "Rock Nets", "Infirmary"]
    expect drawer_in(tab) == ["Survey", "Soil Beds"]
    tab.reload()
  }
}

test "under The Open Drawer, what was shelved goes first, and the line says so" {
  tab = first_session()
  for title in ["Survey", "Soil Beds", "Cistern"] { proceed(tab, "Shelve {title}") }
  vote_through(tab)
  expect tab.has_text(css(".gazette h2"), "Rock Nets")
  give_up(tab, :open_drawer)
  for label in ["Open session 2", button] { proceed(tab, label) }
  expect order_in(tab) == ["Survey", "Soil Beds", "Infirmary", "Do Nothing", "Scaffold"]
  expect drawer_in(tab).is_empty()
  expect line_in(tab) == "Arranged as last time, but The Open Drawer puts what was shelved first."
  vote_through(tab)
  expect tab.has_text(css(".gazette h2"), "Scaffold")
  expect tab.texts(css(".accusation b")) == ["Gwen", "Hob", "Ines"]
}

test "the button replaces what was arranged, keeps the soundings, and does no more a second time" {
  tab = resume(untouched(2, :planning))
  for label in ["Cleo", "Sound out Cleo", "Shelve Rock Nets + Infirmary"] { proceed(tab, label) }
  tab.focus("Move Do Nothing")
  for key in ["space", "down", "down", "space"] { tab.press(key) }
  expect order_in(tab) == ["Soil Beds", "Bridge", "Do Nothing"]
  proceed(tab, button)
  expect order_in(tab) == unbundled and drawer_in(tab).is_empty()
  (screen, saved) = (tab.screen(), save_in(tab))
  proceed(tab, button)
  expect tab.screen() == screen and save_in(tab) == saved
  expect tab.has_text(css(".interview"), "Cleo") and tab.is_visible("True ranking")
  tab.click("Dov")
  expect tab.is_visible("2 of 3 left this session")
}

// Whether last session had a bundle with a step of a cause whose final step is now due.
fn has_final_in_the_way(game: Game) -> Bool {
  finals = game.agenda.available().flat_map(it => it.measures()).filter(it => it.is_final())
  game.latest().agenda
    .available()
    .any(
      proposal => proposal is :bundle(a, b) and finals.any(it => [a.cause, b.cause].has(it.cause))
    )
}

test "the line says which rule kept something from being repeated" {
  set_time_limit(2m)
  games = many_later_sessions()
  cases: List<(StandingOrder?, Bool, Text)> = [
    (:one_question, false, "One Question at a Time forbids bundles"),
    (:one_question, true, "One Question at a Time forbids bundles"),
    (:open_drawer, false, "The Open Drawer puts what was shelved first"),
    (none, true, "a final step can’t be bundled"),
    (
      :open_drawer,
      true,
      "a final step can’t be bundled and The Open Drawer puts what was shelved first",
    ),
  ]
  for (conceded, has_final, exception) in cases {
    game = games.first_where(it => {
      last = it.latest()
      last.concession == conceded
        and (last.agenda.has_bundle() or not last.agenda.drawer.is_empty())
        and has_final_in_the_way(it) == has_final
    }) else panic("300 terms have each of these")

    tab = resume(game)
    tab.click(button)
    expect line_in(tab) == "Arranged as last time, but {exception}."
    tab.close()
  }
}

test "the line makes no excuse for an order that wasn't in the way" {
  tab = bound_by(StandingOrder.all[each(0..4)])
  tab.click(button)
  expect order_in(tab) == unbundled and line_in(tab) == as_asked
}

// Only a save that's written unheard leaves a tab behind, so the first tab's is played again.
test "in a tab that has fallen behind, the button does nothing and no line says that it did" {
  (label, shelved) = each(("Shelve Bridge", "Bridge"), (button, ""), ("Sound out Agda", ""))
  (first, second) = (resume(untouched(2, :planning)), open_tab("/"))
  first.click(label)
  (newest, order) = (save_in(first), order_in(first))
  write_save(second, save_of(untouched(2, :planning)))
  write_save(second, newest, is_heard: false)
  expect order_in(second).has("Rock Nets + Infirmary") and drawer_in(second).is_empty()
  second.click(button)
  expect save_in(second) == newest and line_in(second) == ""
  for tab in [first, second] {
    expect order_in(tab) == order and drawer_in(tab).join(", ") == shelved
  }
}

test "the button works when the browser can't save" {
  tab = resume(untouched(2, :planning))
  tab.set_storage_full(true)
  tab.click(button)
  expect order_in(tab) == unbundled and line_in(tab) == as_asked
}

test "the button works by keyboard, and keeps the focus" {
  tab = resume(untouched(2, :planning))
  tab.focus("Move Do Nothing")
  for key in ["shift+tab", each("enter", "space")] { tab.press(key) }
  expect order_in(tab) == unbundled and line_in(tab) == as_asked and tab.is_focused(button)
}

test "the button works on a phone" {
  tab = resume(untouched(2, :planning), screen: phone(320, 740))
  tab.tap(button)
  expect order_in(tab) == unbundled and line_in(tab) == as_asked
  expect not tab.overflows_horizontally(css(".paper"))
}
