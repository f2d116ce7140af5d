// Tooltips, by mouse, keyboard and touch.
import test_tabs { BrowserTab, css, role, wait }
import ./chairs { proceed_to, untouched }
import ./game { Game, Stage }
import ./visits {
  first_session, jar_tip_in, laptop, phone, proceed, resume, save_of, vote_through, write_save,
}

with test_tabs

// Presses Tab often enough to go right round the page, and returns the tooltips that appear.
fn tips_by_keyboard(tab: BrowserTab) -> List<Text> {
  var tips = List<Text>()
  for _ in 0..60 {
    tab.press("tab")
    wait(400ms)
    tips.extend(tab.texts(role(:tooltip)))
  }

  tips
}

// A game whose screen at this stage has every kind of tooltip that the stage can have.
fn full_of_tips(stage: Stage) -> Game {
  var game = Game(0, :seal)
  while not game.agenda.order.has(:single(:exodus)) { game.play(:proceed) }
  proceed_to(edit game, stage)
  game
}

// How many of these elements have a tooltip that isn't among those that were told.
fn count_untold(tab: BrowserTab, selector: Str, told: [Text]) -> Int {
  tab.count(css(selector + told.map(tip => ":not([data-tip=\"{tip}\"])").join("")))
}

// The initials on the paper are left out, since their tips only spell out which side they stand on.
test "whatever a tooltip tells the mouse, one tells the keyboard" {
  set_time_limit(2m)
  tab = resume(full_of_tips(each(Stage.planning, :voting(1), :aftermath, :farewell)))
  expect tab.count(css(".work[data-tip]")) > 0 and tab.count(css(".scar[data-tip]")) > 0
  tips = tips_by_keyboard(tab)
  told = tips + tips.flat_map(tip => tip.split_text(" › ").list().map(step => Text(step)))
  expect count_untold(tab, "[data-tip]:not(.initial)", told) == 0
}

// The window is tall, so that nothing has to be scrolled to. Most drawings are too thin to hit by
// their boxes, so the bell's tower stands for them all.
test "whatever a tooltip tells the mouse, one tap tells a finger" {
  set_time_limit(3m)
  stage = each(Stage.planning, :voting(1), :aftermath, :farewell)
  tab = resume(full_of_tips(stage), screen: phone(390, 2000))
  tipped = ":is([data-tip]:not(.panorama *), [data-work=bell])"
  var told = List<Text>()
  for box in tab.bounding_boxes(css(tipped)) {
    tab.finger_down(css("html"), box.x + box.width / 2.0, box.y + box.height / 3.0)
    tab.finger_up()
    told.extend(tab.texts(role(:tooltip)))
  }

  expect count_untold(tab, tipped, told) == 0
}

test "an empty jar's tip says that nobody has a stone in it" {
  expect jar_tip_in(first_session()) == "Nobody has a stone in the jar."
}

test "the keyboard can find out whose stones are in the jar" {
  tab = first_session()
  vote_through(tab)
  proceed(tab, "Open session 2")
  expect tips_by_keyboard(tab).has("Stones from Cleo, Dov")
}

test "one tap tells a finger whose stones are in the jar" {
  (session, names) = each((5, "Dov, Esme, Fitz"), (3, "Cleo"))
  tab = resume(untouched(session - 1, :aftermath), screen: phone(390, 844))
  proceed(tab, "Open session {session}")
  tab.tap(css(".jar"))
  wait(2s)
  expect tab.texts(role(:tooltip)) == ["Stones from {names}"]
}

test "a tip fits a small phone, and lasts until the next tap, a scroll or a change to the game" {
  set_time_limit(2m)
  tab = resume(untouched(5, :aftermath), screen: phone(360, 640))
  tab.tap(css(".suspicion dt"))
  wait(5s)
  expect tab.texts(role(:tooltip)) == ["Stones from Dov, Esme, Fitz, Agda, Dov, Esme, Fitz"]
  box = tab.bounding_box(role(:tooltip))
  expect box.x >= 0.0 and box.x + box.width <= 360.0 and box.y >= 0.0
  match each(0..3) {
    0 => tab.tap(css(".reactions"))
    1 => tab.scroll_by(css("html"), 0.0, 100.0)
    else => write_save(tab, save_of(untouched(1, :aftermath)))
  }

  wait(100ms)
  expect tab.count(role(:tooltip)) == 0
}

test "a click with a mouse leaves no tip behind" {
  tab = resume(untouched(5, :aftermath), screen: laptop)
  tab.click(css(".suspicion"))
  tab.hover(css(".reactions"))
  wait(1s)
  expect tab.count(role(:tooltip)) == 0
}
