import test_tabs { BrowserTab, css, open_tab, role }
import ./chairs { bully, declare, meddle, proceed_to, turns, untouched }
import ./game { Game, Move, Stage, forecast }
import ./jar
import ./measures { Cause }
import ./repeats { many_later_sessions }
import ./speech { Legacy }
import ./visits {
  Screen, first_session, laptop, open_save, order_in, phone, proceed, resume, save_in,
  tips_by_keyboard, vote_through, write_save,
}

with test_tabs

test "the town begins with nine lit houses, a hole in its roof and nothing built" {
  tab = open_tab("/")
  expect tab.count(css(".house.lit")) == 9
  expect tab.count(css(".daylight")) == 1 and tab.count(css(".work")) == 0
}

test "a game outlasts a reload" {
  tab = open_tab("/")
  expect tab.count(css(".aim")) == 3
  tab.click("Farm the light")
  before = tab.screen()
  tab.reload()
  expect tab.screen() == before and tab.count(css(".aim")) == 0
}

test "a save that can't be read leads to the first screen" {
  tab = open_save(`{"game":{"seed":"what"}}`)
  expect tab.is_visible("Seal the roof")
}

test "resigning asks first" {
  tab = first_session()
  tab.click("Resign")
  tab.click("Stay on")
  expect tab.is_visible("Session 1 of 6")
  tab.click("Resign")
  tab.click("Hand in the gavel")
  expect tab.is_visible("Seal the roof")
}

test "the handbook opens and closes" {
  tab = first_session()
  tab.click("How to play")
  expect tab.has_text(css("dialog"), "Move on with 7 stones or more, and you’re out.")
  expect tab.texts(css("dialog li b"))
    == ["The Open Drawer:", "One Question at a Time:", "No Quiet Words:", "A Neutral Clerk:"]
  expect tab.has_text(css("dialog"), "You can concede 2 a term")
  expect tab.texts(css("dialog dt")).has("Same as last time")
  tab.press("escape")
  expect tab.count(css("dialog")) == 0
}

test "two tabs share one game, and one allowance of soundings" {
  set_time_limit(2m)
  first = first_session()
  second = open_tab("/")
  for (tab, name) in [(first, "Bram"), (second, "Cleo"), (first, "Dov")] {
    tab.click(name)
    tab.click("Sound out {name}")
  }

  second.click("Esme")
  expect second.is_disabled("Sound out Esme")
  second.click("Bundle Cistern")
  proceed(first, "Call the vote")
  expect order_in(second).is_empty() and second.is_visible("Next vote")
}

test "clicking at random never breaks the page" {
  set_time_limit(3m)
  first_session().run_random_steps(150)
}

test "each stage fits a phone" {
  tab = first_session()
  tab.resize(360, 740)
  tab.click("Bundle Cistern")
  tab.click("with Rock Nets")
  for step in ["Call the vote", "Next vote", "Next vote", "Declare the result", "Open session 2"] {
    expect not tab.overflows_horizontally(css("html"))
    proceed(tab, step)
  }
}

// Whatever fits a laptop has to do so with a mouse, and with the larger controls of a touch screen.
const laptops: List<Screen> = [laptop, Screen { ..laptop, has_touch: true }]

// Whether these parts are all there, and in view without scrolling.
fn fits_a_laptop(tab: BrowserTab, parts: [Str]) -> Bool {
  parts.all(part => {
    boxes = tab.bounding_boxes(css(part))
    boxes.size > 0 and boxes.all(box => box.y >= 0.0 and box.y + box.height <= 768.0)
  })
}

// Of all that happens at this stage in 150 terms, the game that scores the most.
fn fullest(stage: Stage, score: fn(Game) -> Int) -> Game {
  var seen = List<Game>()
  for seed in 250..400 {
    term = turns(seed, Cause.all[(seed + 1) % 3], concedes: true, (edit game) => {
      if seed % 5 == 0 { bully(edit game) }
      if seed % 5 == 1 { meddle(edit game) }
    })

    seen.extend(term.map(turn => turn.found).filter(game => game.stage == stage))
  }

  seen.max_by(score) else panic("every term has every stage")
}

test "the first screen fits a laptop" {
  expect fits_a_laptop(resume(none, screen: laptops[each(0..2)]), [".aim"])
}

test "a ranking of five fits a laptop, under the longest briefing" {
  set_time_limit(2m)
  busiest = fullest(:planning, game => {
    orders = game.history.count(minutes => minutes.concession is not none)
    100 * game.agenda.order.size + 10 * orders + game.converts().size
  })

  tab = resume(each(Game(1, :seal), busiest), screen: laptops[each(0..2)])
  expect fits_a_laptop(tab, [".ranking li:nth-child(5)", ".gavel"])
}

test "a repeated paper of five fits a laptop, under the longest line or forecast" {
  set_time_limit(2m)
  fives = many_later_sessions().filter(game => repeats.repeated(game).order.size == 5)
  longest_line = fives.first_where(game => {
    last = game.latest()
    last.agenda.has_bundle() and last.concession == :open_drawer
  })

  longest_forecast = fives.filter(game => not game.is_bound_by(:neutral_clerk)).max_by(game => {
    expected = forecast(game.council(), game.sounded, repeats.repeated(game))
    (jar.stones_after(game.history + [expected]).size >= 7, expected.accusations().size)
  })

  game = each(longest_line, longest_forecast) else panic("300 terms have such a session")
  tab = resume(game, screen: laptops[each(0..2)])
  tab.click("Same as last time")
  expect order_in(tab).size == 5 and fits_a_laptop(tab, [".heading button", ".repeated", ".gavel"])
}

test "a paper of five leaves the gavel in view on a laptop's touch screen" {
  set_time_limit(2m)
  var bullied = Game(12, :seal)
  for answer in [Move.proceed, :concede(:open_drawer)] {
    bully(edit bullied)
    declare(edit bullied)
    bullied.play(answer)
  }

  bullied.play(:proceed)
  var repeated = untouched(2, :planning)
  repeated.play(:repeat)
  tab = resume(each(bullied, repeated), screen: laptops[1])
  expect order_in(tab).size == 5 and fits_a_laptop(tab, [".gavel"])
}

test "the offers fit a laptop, under the most accusations" {
  set_time_limit(2m)
  count = each(1, 4)
  game = fullest(:aftermath, it => if it.offers().size == count {
    it.latest().accusations().size
  } else {
    0
  })

  expect fits_a_laptop(resume(game, screen: laptops[each(0..2)]), [".offer", ".gavel"])
}

test "the last screen fits a laptop, with the longest speech for each title" {
  set_time_limit(2m)
  legacy = Legacy.all[each(0..Legacy.all.size)]
  game = fullest(:farewell, it => if speech.legacy_of(it) == legacy {
    speech.paragraphs(it).join("").size
  } else {
    0
  })

  expect speech.legacy_of(game) == legacy
  expect fits_a_laptop(resume(game, screen: laptops[each(0..2)]), [".legacy button", ".speech"])
}

test "a save whose votes have been doctored is refused" {
  tab = first_session()
  vote_through(tab)
  saved = save_in(tab) else panic("the game is saved after every move")
  write_save(tab, saved.replace(`"votes":["challenger"`, `"votes":["holder"`))
  tab.reload()
  expect tab.count(css(".aim")) == 3
}

// A game whose screen at this stage has every kind of tooltip that the stage can have.
fn full_of_tips(stage: Stage) -> Game {
  var game = Game(0, :seal)
  while not game.agenda.order.has(:single(:exodus)) { game.play(:proceed) }
  proceed_to(edit game, stage)
  game
}

// How many of these elements have a tooltip that isn't among those that were told.
fn count_untold(tab: BrowserTab, selector: Str, told: [Text]) -> Int {
  tab.count(css(selector + told.map(tip => ":not([data-tip=\"{tip}\"])").join("")))
}

// The initials on the paper are left out, since their tips only spell out which side they stand on.
test "whatever a tooltip tells the mouse, one tells the keyboard" {
  set_time_limit(2m)
  tab = resume(full_of_tips(each(Stage.planning, :voting(1), :aftermath, :farewell)))
  expect tab.count(css(".work[data-tip]")) > 0 and tab.count(css(".scar[data-tip]")) > 0
  tips = tips_by_keyboard(tab)
  told = tips + tips.flat_map(tip => tip.split_text(" › ").list().map(step => Text(step)))
  expect count_untold(tab, "[data-tip]:not(.initial)", told) == 0
}

// The window is tall, so that nothing has to be scrolled to. Most drawings are too thin to hit by
// their boxes, so the bell's tower stands for them all.
test "whatever a tooltip tells the mouse, one tap tells a finger" {
  set_time_limit(3m)
  stage = each(Stage.planning, :voting(1), :aftermath, :farewell)
  tab = resume(full_of_tips(stage), screen: phone(390, 2000))
  tipped = ":is([data-tip]:not(.panorama *), [data-work=bell])"
  var told = List<Text>()
  for box in tab.bounding_boxes(css(tipped)) {
    tab.finger_down(css("html"), box.x + box.width / 2.0, box.y + box.height / 3.0)
    tab.finger_up()
    told.extend(tab.texts(role(:tooltip)))
  }

  expect count_untold(tab, tipped, told) == 0
}
