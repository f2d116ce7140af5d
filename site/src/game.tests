import codec
import sha256
import ./chairs { bully, idle, meddle, played, scheme, split_all, turns }
import ./measures { Proposal }
import ./speech

// How many of 30 games ended with the Chair thanked and their aim achieved, and how many noticed.
fn record(prepare: fn(edit Game)) -> (Int, Int) {
  games = List.filled_by(30, seed => played(seed, Cause.all[seed % 3], prepare))
  triumphs = games.count(game => game.ending() == Ending.thanked and game.town().fate() == game.aim)
  (triumphs, games.count(game => game.ending() == Ending.noticed))
}

test "a careful schemer usually gets their way" {
  (triumphs, _) = record(scheme)
  expect triumphs >= 20
}

test "a bully is usually noticed" {
  (_, noticed) = record(bully)
  expect noticed >= 24
}

test "a Chair who leaves the paper alone seldom gets their way" {
  (triumphs, _) = record(idle)
  expect triumphs <= 6
}

test "README.md's example gives the answers that it shows" {
  var game = Game(1, :seal)
  expect game.outcome().winner.title() == "Survey"
  game.play(:arrange(:reorder(:single(:nets), 4)))
  expect game.outcome().winner.title() == "Cistern"
  expect game.outcome().accusers() == [:fitz, :gwen, :hob]
}

test "three members can be sounded out each session, once each" {
  var game = Game(1, :seal)
  for member in [Member.hob, :hob, :agda, :dov, :ines] { game.play(:sound_out(member)) }
  expect game.sounded == [:hob, :agda, :dov]
  while game.session() == 1 { game.play(:proceed) }
  expect game.sounded.is_empty()
}

test "nothing can be rearranged once the gavel has fallen" (change: Change, member: Member) {
  var game = Game(1, :seal)
  game.play(:proceed)
  before = copy game
  for move in [Move.arrange(change), :arrange(:reorder(:nothing, 2)), :sound_out(member)] {
    game.play(move)
  }

  expect game == before
}

// Each session of a meddler's game as it was opened, but with the clerk's bundle split.
fn openings(seed: Int) -> List<Game> {
  var opened = List<Game>()
  _ = played(seed, :seal, (edit game) => {
    split_all(edit game)
    opened.push(game)
    meddle(edit game)
  })

  opened
}

fn winner_after(take game: Game, changes: [Change]) -> Proposal {
  for change in changes { game.play(:arrange(change)) }
  game.outcome().winner
}

fn order_matters(game: Game) -> Bool {
  winner = game.outcome().winner
  winner_after(game, [:reorder(winner, 0)]) != winner
}

test "in every session, order alone can change the winner" (seed: u32) {
  expect openings(seed).all(order_matters)
}

test "order matters late in a term, as well as early" {
  opened = List.filled_by(300, seed => openings(seed)).flat_map(games => games)
  for session in 1..=6 {
    these = opened.filter(game => game.session() == session)
    expect these.size >= 30 and these.count(order_matters) == these.size
  }
}

test "order matters even in a town whose council hardly ever looks divided in public" {
  expect order_matters(openings(24)[3])
}

// Sums up every save of 90 terms, with the stones and the ending at each.
fn fingerprint(prepare: fn(edit Game), concedes: Bool = false) -> Text {
  var hash = sha256.Sha256()
  for seed in 0..90 {
    games = turns(seed, Cause.all[seed % 3], prepare, concedes: concedes).map(turn => turn.found)
    for game in games[1..] {
      hash.add(json.encode(game))
      hash.add(json.encode(jar.stones_after(game.history)))
      hash.add(game.ending()?.name else "")
    }

    last = games[games.size - 1]
    hash.add(speech.legacy_of(last).title + speech.paragraphs(last).join(" "))
  }

  codec.hex(hash.digest()[..8])
}

// These were taken from the last release that had no standing orders.
test "a Chair who never concedes gets the same saves, votes, stones and ending as ever" {
  set_time_limit(2m)
  expect fingerprint(idle) == "ddf0591b1688f3da"
  expect fingerprint(meddle) == "2f530eef9420cee7"
  expect fingerprint(bully) == "f696d3ebf77e93a7"
}

// These were taken from the last release that asked nothing before a concession.
test "a Chair who concedes gets the same saves, votes, stones and ending as ever" {
  set_time_limit(2m)
  expect fingerprint(idle, concedes: true) == "be528bafc301bf07"
  expect fingerprint(meddle, concedes: true) == "e0f5117d6606de5d"
}
