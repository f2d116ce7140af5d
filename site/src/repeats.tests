// The rules of "Same as last time". Its button is tested in repeat_button.tests.
import json
import ./agenda { Agenda, Change }
import ./chairs { declare, idle, meddle, split_all, turns, untouched }
import ./game { Game, Move }
import ./jar
import ./measures { Measure, Proposal }
import ./members { Member }

fn titles(proposals: [Proposal]) -> Text { proposals.map(it => it.title()).join(", ") }

fn paper(game: Game) -> Text { titles(game.agenda.order) }
fn drawer(game: Game) -> Text { titles(game.agenda.drawer) }

// Makes these changes, takes the votes, and returns the winner's title.
fn pass(edit game: Game, changes: [Change]) -> Text {
  for change in changes { game.play(:arrange(change)) }
  declare(edit game)
  game.latest().winner.title()
}

fn open_and_repeat(edit game: Game) {
  for move in [Move.proceed, :repeat] { game.play(move) }
}

test "nothing is repeated in session 1, or once the vote is called" {
  var first = Game(1, :seal)
  first.play(:repeat)
  expect first == Game(1, :seal)
  for turn in turns(1, :seal, idle) {
    var after = copy turn.found
    after.play(:repeat)
    expect turn.found.stage is :planning or after == turn.found
  }
}

test "the next step stands in for one that passed, and the clerk's new bundle is split" {
  var game = Game(1, :seal)
  expect pass(edit game, []) == "Survey"
  game.play(:proceed)
  expect paper(game) == "Do Nothing, Rock Nets + Infirmary, Soil Beds, Bridge"
  game.play(:repeat)
  expect paper(game) == "Do Nothing, Rock Nets, Soil Beds, Bridge, Infirmary"
  expect pass(edit game, []) == "Infirmary"
  expect game.latest().accusers() == [Member.agda, :bram, :dov, :esme]
}

test "a bundle and its place are repeated, session after session" {
  var game = Game(1, :seal)
  expect pass(edit game, [:bundle(:nets, :cistern), :reorder(:bundle(:nets, :cistern), 3)])
    == "Soil Beds"
  open_and_repeat(edit game)
  expect paper(game) == "Do Nothing, Sun Mirrors, Survey, Rock Nets + Infirmary"
  expect pass(edit game, []) == "Sun Mirrors"
  open_and_repeat(edit game)
  expect paper(game) == "Do Nothing, Orchard, Survey, Rock Nets + Bathhouse"
  expect pass(edit game, []) == "Orchard" and jar.stones_after(game.history).is_empty()
}

test "a shelved bundle is repeated in the drawer" {
  var game = Game(1, :seal)
  changes = [
    Change.bundle(:nets, :cistern), :bundle(:beds, :survey), :shelve(:bundle(:beds, :survey)),
  ]
  expect pass(edit game, changes) == "Rock Nets + Cistern"
  open_and_repeat(edit game)
  expect paper(game) == "Do Nothing, Scaffold + Infirmary" and drawer(game) == "Soil Beds + Survey"
}

test "under The Open Drawer, what was shelved comes first, in the drawer's order" {
  var game = untouched(2, :planning)
  _ = pass(edit game, [:shelve(:single(:beds)), :shelve(:bundle(:nets, :clinic))])
  game.play(:concede(:open_drawer))
  open_and_repeat(edit game)
  expect paper(game) == "Soil Beds, Rock Nets + Bathhouse, Do Nothing, Tramway"
  expect drawer(game) == ""
}

test "under One Question at a Time, a bundle's halves take its place" {
  var game = untouched(3, :planning)
  _ = pass(edit game, [:bundle(:bridge, :baths), :reorder(:nothing, 3)])
  game.play(:concede(:one_question))
  open_and_repeat(edit game)
  expect paper(game) == "Rock Nets, Sun Mirrors, Tramway, Owl Loft, Do Nothing"
}

test "a bundle is split where it stands if it would have a final step, and no other is" {
  var last = Agenda([:ribs, :beds, :survey, :owls])
  for change in [Change.bundle(:ribs, :owls), :bundle(:beds, :survey)] { last.apply(change) }
  docket = [Measure.dome, :beds, :survey, :bell]
  expect titles(arranged_like(last, docket, may_bundle: true, may_shelve: true).order)
    == "Do Nothing, Great Dome, Alarm Bell, Soil Beds + Survey"
  last.apply(:shelve(:bundle(:ribs, :owls)))
  expect titles(arranged_like(last, docket, may_bundle: true, may_shelve: true).drawer)
    == "Great Dome, Alarm Bell"
}

// A plain model: the Chair copies last session's paper by hand, with whichever moves are allowed.
fn by_hand(take game: Game) -> Game {
  for proposal in copy game.agenda.drawer { game.play(:arrange(:restore(proposal))) }
  split_all(edit game)
  business = game.agenda.order.flat_map(proposal => proposal.measures())
  last = copy game.latest().agenda

  // What was shelved is placed first, and stays there if it can't be shelved again.
  for earlier in last.drawer + last.order {
    causes = earlier.measures().map(measure => measure.cause)
    now = business.filter(measure => causes.has(measure.cause)).sorted_by(measure => Int(measure))
    if now is [a, b] { game.play(:arrange(:bundle(a, b))) }
    pieces = if now.is_empty() {
      [Proposal.nothing].list()
    } else {
      now.filter_map(
        measure => game.agenda.order.first_where(it => it.measures().first() == measure)
      )
    }

    for piece in pieces {
      game.play(:arrange(:reorder(piece, game.agenda.order.size - 1)))
      if last.drawer.has(earlier) { game.play(:arrange(:shelve(piece))) }
    }
  }

  game
}

// Each session but the first of a term that's played at random, with its paper meddled with.
fn later_sessions(seed: Int) -> List<Game> {
  term = turns(seed, :seal, concedes: true, (edit game) => {
    game.play(:sound_out(:cleo))
    meddle(edit game)
  })

  term.map(turn => turn.left).filter(game => game.stage is :planning and game.session() > 1)
}

// The later sessions of 300 such terms, which is enough to meet every rule that can be in the way.
pub fn many_later_sessions() -> List<Game> {
  List.filled_by(300, seed => later_sessions(seed)).flat_map(games => games)
}

fn check_repeat(game: Game) {
  var after = copy game
  after.play(:repeat)
  expect after == by_hand(game) and obstacles(game) == obstacles_seen(game)
  expect json.try_decode<Game>(json.encode(after)) == after
  after.play(:repeat)
  expect after == by_hand(game)
}

test "repeating leaves the game that copying by hand would, once or twice" (seed: u32) {
  for game in later_sessions(seed) { check_repeat(game) }
}

// The obstacles that show in a repeated paper. It has as many measures as the last, so it has more
// proposals just if a bundle was split. Splitting only adds to the drawer, so only an order shrinks
// it.
fn obstacles_seen(game: Game) -> List<Obstacle> {
  (last, next) = (game.latest().agenda, repeated(game))
  var seen = List<Obstacle>()
  if next.available().size > last.available().size {
    seen.push(if game.is_bound_by(:one_question) { :one_question } else { :final_step })
  }

  if next.drawer.size < last.drawer.size { seen.push(:open_drawer) }
  seen
}

test "repeating agrees with copying by hand when an order or a final step is in the way" {
  set_time_limit(2m)
  games = many_later_sessions()
  for game in games { check_repeat(game) }
  met = games.flat_map(obstacles_seen)
  expect Obstacle.all.all(obstacle => met.count(it => it == obstacle) >= 10)
}
