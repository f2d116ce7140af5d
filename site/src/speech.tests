import ./chairs { idle, meddle, played, proceed_to }
import ./measures { Measure }
import ./standing_orders { StandingOrder }

test "the last speech names every work that passed, and no other" (seed: u16, aim: Cause) {
  game = played(seed, aim, idle)
  speech = paragraphs(game).join(" ")
  for measure in Measure.all {
    expect speech.contains(measure.title)
      == game.history.any(minutes => minutes.winner.includes(measure))
  }
}

expect fate_of(Town { works: [:beds, :dome] }).contains("the crops grow on")
expect not fate_of(Town { works: [:dome] }).contains("crops")

expect fate_of(Town { works: [:nets, :gardens] })
  .starts_with("The roof stays open, and the masons’")

expect fate_of(Town { works: [:gardens] }) == "The roof stays open, and some of us have freckles."
expect achievements(Town {}) == "We built nothing, after full debate."

test "a work that was shelved, and later built, isn't found in the drawer" {
  var game = Game(1, :seal)
  game.play(:arrange(:shelve(:single(:beds))))
  proceed_to(edit game, :farewell)
  expect game.ending() == Ending.noticed and game.town().has(:beds)
  expect not paragraphs(game).join(" ").contains("drawer")
}

test "the drawer is found to hold what was shelved and hasn't passed since, once each" (seed: u32) {
  var drawer = Set<Measure>()
  term = played(seed, :seal, (edit game) => {
    meddle(edit game)
    for measure in Measure.all {
      if game.agenda.drawer.any(proposal => proposal.includes(measure)) { drawer.add(measure) }
      if game.outcome().winner.includes(measure) { _ = drawer.swap_remove(measure) }
    }
  })

  expect charges(term).contains("drawer") == (drawer.size > 0)
  expect drawer.size == 0 or charges(term).contains("found {drawer.size} ")
}

test "both speeches name every order that was conceded, and no other" {
  var seen = Set<(Ending?, Int)>()
  for seed in 0..100 {
    game = played(seed, :seal, (edit it) => if seed % 2 == 0 { meddle(edit it) }, concedes: true)
    speech = paragraphs(game).join(" ")
    conceded = StandingOrder.all.filter(order => game.history.any(it => it.concession == order))
    expect StandingOrder.all.filter(order => speech.contains(order.title)) == conceded
    expect speech.contains("conceded") == (conceded.size > 0)
    seen.add((game.ending(), conceded.size))
  }

  expect seen.size == 6  // Each speech was made after no concession, one and two.
}
