// The rules of conceding a standing order. What the page shows of them is tested in
// offers_page.tests and standing_orders_page.tests.
import ./chairs { bully, declare, meddle, turns, untouched }
import ./game { Game, Move }
import ./jar
import ./members { Member }
import ./speech
import ./standing_orders { StandingOrder }

fn stones_of(game: Game) -> List<Member> { jar.stones_after(game.history) }

// The latest winner, and who accused the Chair over it.
fn result_of(game: Game) -> (Text, List<Member>) {
  minutes = game.latest()
  (minutes.winner.title(), minutes.accusers())
}

test "after One Question at a Time, neither the clerk nor the Chair bundles anything" {
  var game = untouched(1, :aftermath)
  expect result_of(game) == ("Survey", [:cleo, :dov]) and game.offers() == StandingOrder.all
  game.play(:concede(:one_question))
  expect stones_of(game).is_empty() and game.town().has(:survey) and game.offers().is_empty()
  game.play(:proceed)
  game.play(:arrange(:bundle(:nets, :beds)))
  expect game.agenda.order.map(proposal => proposal.title())
    == ["Do Nothing", "Rock Nets", "Soil Beds", "Bridge", "Infirmary"]
  declare(edit game)
  expect result_of(game) == ("Infirmary", [:agda, :bram, :dov, :esme])
  expect game.offers() == [:open_drawer, :no_quiet_words, :neutral_clerk]
}

test "after No Quiet Words, nobody is sounded out, and with no accusation there's no offer" {
  var game = Game(1, :seal)
  game.play(:sound_out(:hob))
  declare(edit game)
  for move in [Move.concede(:no_quiet_words), :proceed, :sound_out(:agda)] { game.play(move) }
  expect game.sounded.is_empty()
  declare(edit game)
  expect result_of(game) == ("Soil Beds", []) and game.offers().is_empty()
}

test "shelving is answered by The Open Drawer alone, even beside a bundle, and older stones stay" {
  var game = untouched(2, :planning)
  game.play(:arrange(:shelve(:single(:beds))))
  declare(edit game)
  expect result_of(game) == ("Bridge", [:dov, :esme]) and stones_of(game).size == 4
  expect game.offers() == [:open_drawer]
  game.play(:concede(:open_drawer))
  expect stones_of(game) == [:cleo, :dov]
  game.play(:proceed)
  for proposal in copy game.agenda.order { game.play(:arrange(:shelve(proposal))) }
  expect game.agenda.drawer.is_empty()
}

test "a bundle is answered by One Question at a Time alone, and stays built" {
  var game = untouched(3, :planning)
  game.play(:arrange(:bundle(:bridge, :baths)))
  game.play(:arrange(:reorder(:bundle(:bridge, :baths), 3)))
  declare(edit game)
  expect result_of(game) == ("Bridge + Bathhouse", [:dov, :esme, :fitz])
  expect game.offers() == [:one_question]
  game.play(:concede(:one_question))
  expect stones_of(game) == [:cleo] and game.town().has(:bridge) and game.town().has(:baths)
}

test "a concession saves a Chair whose jar is full, but none follows session six" {
  var game = untouched(5, :aftermath)
  expect result_of(game) == ("Tramway", [:agda, :dov, :esme, :fitz]) and stones_of(game).size == 7
  expect game.offers() == StandingOrder.all
  game.play(:concede(:neutral_clerk))
  expect stones_of(game) == [:dov, :esme, :fitz]
  game.play(:proceed)
  expect game.session() == 6
  bully(edit game)
  declare(edit game)
  expect not result_of(game).1.is_empty() and game.offers().is_empty()
}

test "a Chair who has moved on from a full jar can't concede" {
  var game = untouched(5, :aftermath)
  game.play(:proceed)
  game.play(:concede(:neutral_clerk))
  expect speech.legacy_of(game) is :disgraced and stones_of(game).size == 7
}

test "there's no third concession" {
  var game = untouched(1, :aftermath)
  for move in [Move.concede(:open_drawer), :proceed, :arrange(:split(:bundle(:nets, :clinic)))] {
    game.play(move)
  }

  declare(edit game)
  expect result_of(game) == ("Bridge", [:cleo, :dov, :esme, :fitz])
  expect game.offers() == [:one_question, :no_quiet_words, :neutral_clerk]
  game.play(:concede(:no_quiet_words))
  expect stones_of(game).is_empty()
  game.play(:proceed)
  declare(edit game)
  expect result_of(game) == ("Tramway", [:dov, :esme, :fitz])
  expect stones_of(game).size == 3 and game.offers().is_empty()
}

test "nothing is offered once a final step has passed" {
  term = turns(7, :seal, bully)
  game = term[term.size - 2].found
  expect game.stage is :aftermath and game.town().has(:dome)
  expect game.history.size < 6 and not result_of(game).1.is_empty() and game.offers().is_empty()
}

test "a concession takes out the new stones, and leaves the rest of the term as it was" (
  seed: u32,
) {
  for game in turns(seed, :seal, meddle, concedes: true).flat_map(turn => [turn.found, turn.left]) {
    for order in StandingOrder.all {
      var after = copy game
      after.play(:concede(order))
      if not game.offers().has(order) {
        expect after == game
        continue
      }

      expect stones_of(after) + result_of(game).1 == stones_of(game) and after.ending() is none
      expect result_of(after) == result_of(game) and after.town() == game.town()
    }
  }
}
