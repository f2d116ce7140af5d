// What has to fit a laptop or a phone. Where a vote and a question stand is measured in floor.tests
// and presses.tests.
import test_tabs { BrowserTab, css }
import ./chairs { bully, declare, meddle, turns, untouched }
import ./game { Game, Move, Stage, forecast }
import ./jar
import ./measures { Cause }
import ./repeats { many_later_sessions }
import ./speech { Legacy }
import ./visits { Screen, first_session, laptop, order_in, proceed, resume }

with test_tabs

test "each stage fits a phone" {
  tab = first_session()
  tab.resize(360, 740)
  tab.click("Bundle Cistern")
  tab.click("with Rock Nets")
  for step in ["Call the vote", "Next vote", "Next vote", "Declare the result", "Open session 2"] {
    expect not tab.overflows_horizontally(css("html"))
    proceed(tab, step)
  }
}

// Whatever fits a laptop has to do so with a mouse, and with the larger controls of a touch screen.
const laptops: List<Screen> = [laptop, Screen { ..laptop, has_touch: true }]

// Whether these parts are all there, and in view without scrolling.
fn fits_a_laptop(tab: BrowserTab, parts: [Str]) -> Bool {
  parts.all(part => {
    boxes = tab.bounding_boxes(css(part))
    boxes.size > 0 and boxes.all(box => box.y >= 0.0 and box.y + box.height <= 768.0)
  })
}

// Of all that happens at this stage in 150 terms, the game that scores the most.
fn fullest(stage: Stage, score: fn(Game) -> Int) -> Game {
  var seen = List<Game>()
  for seed in 250..400 {
    term = turns(seed, Cause.all[(seed + 1) % 3], concedes: true, (edit game) => {
      if seed % 5 == 0 { bully(edit game) }
      if seed % 5 == 1 { meddle(edit game) }
    })

    seen.extend(term.map(turn => turn.found).filter(game => game.stage == stage))
  }

  seen.max_by(score) else panic("every term has every stage")
}

test "the first screen fits a laptop" {
  expect fits_a_laptop(resume(none, screen: laptops[each(0..2)]), [".aim"])
}

test "a ranking of five fits a laptop, under the longest briefing" {
  set_time_limit(2m)
  busiest = fullest(:planning, game => {
    orders = game.history.count(minutes => minutes.concession is not none)
    100 * game.agenda.order.size + 10 * orders + game.converts().size
  })

  tab = resume(each(Game(1, :seal), busiest), screen: laptops[each(0..2)])
  expect fits_a_laptop(tab, [".ranking li:nth-child(5)", ".gavel"])
}

test "a repeated paper of five fits a laptop, under the longest line or forecast" {
  set_time_limit(2m)
  fives = many_later_sessions().filter(game => repeats.repeated(game).order.size == 5)
  longest_line = fives.first_where(game => {
    last = game.latest()
    last.agenda.has_bundle() and last.concession == :open_drawer
  })

  longest_forecast = fives.filter(game => not game.is_bound_by(:neutral_clerk)).max_by(game => {
    expected = forecast(game.council(), game.sounded, repeats.repeated(game))
    (jar.stones_after(game.history + [expected]).size >= 7, expected.accusations().size)
  })

  game = each(longest_line, longest_forecast) else panic("300 terms have such a session")
  tab = resume(game, screen: laptops[each(0..2)])
  tab.click("Same as last time")
  expect order_in(tab).size == 5 and fits_a_laptop(tab, [".heading button", ".repeated", ".gavel"])
}

test "a paper of five leaves the gavel in view on a laptop's touch screen" {
  set_time_limit(2m)
  var bullied = Game(12, :seal)
  for answer in [Move.proceed, :concede(:open_drawer)] {
    bully(edit bullied)
    declare(edit bullied)
    bullied.play(answer)
  }

  bullied.play(:proceed)
  var repeated = untouched(2, :planning)
  repeated.play(:repeat)
  tab = resume(each(bullied, repeated), screen: laptops[1])
  expect order_in(tab).size == 5 and fits_a_laptop(tab, [".gavel"])
}

test "the offers fit a laptop, under the most accusations" {
  set_time_limit(2m)
  count = each(1, 4)
  game = fullest(:aftermath, it => if it.offers().size == count {
    it.latest().accusations().size
  } else {
    0
  })

  expect fits_a_laptop(resume(game, screen: laptops[each(0..2)]), [".offer", ".gavel"])
}

test "the last screen fits a laptop, with the longest speech for each title" {
  set_time_limit(2m)
  legacy = Legacy.all[each(0..Legacy.all.size)]
  game = fullest(:farewell, it => if speech.legacy_of(it) == legacy {
    speech.paragraphs(it).join("").size
  } else {
    0
  })

  expect speech.legacy_of(game) == legacy
  expect fits_a_laptop(resume(game, screen: laptops[each(0..2)]), [".legacy button", ".speech"])
}
