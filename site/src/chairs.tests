// Chairs who play by themselves.
import random
import ./agenda { Agenda, Change }
import ./game { Game, Stage, forecast }
import ./jar
import ./measures { Cause, Proposal }
import ./members { Member }
import ./opinions { Council }

// One stage of a term: the game as the Chair found it, and as they left it.
pub data Turn { found: Game, left: Game }

// Plays a whole term, down to its farewell, with `prepare` setting each session's agenda.
pub fn turns(seed: Int, aim: Cause, prepare: fn(edit Game), concedes: Bool = false) -> List<Turn> {
  var game = Game(seed, aim), taken = List<Turn>()
  loop {
    found = copy game
    if game.stage is :planning { prepare(edit game) }
    if concedes { yield_sometimes(edit game) }
    taken.push(Turn { found, left: game })
    if game.stage is :farewell { return taken }
    game.play(:proceed)
  }
}

// The game at the end of such a term.
pub fn played(seed: Int, aim: Cause, prepare: fn(edit Game), concedes: Bool = false) -> Game {
  turns(seed, aim, prepare, concedes: concedes).pop()?.left else panic("every term has a farewell")
}

// The game at this stage of this session, with every paper left as the clerk made it.
pub fn untouched(session: Int, stage: Stage, seed: Int = 1) -> Game {
  var game = Game(seed, :seal)
  while game.session() != session or game.stage != stage {
    if game.stage is :farewell { panic("that term has no such moment") }
    game.play(:proceed)
  }

  game
}

pub fn proceed_to(edit game: Game, stage: Stage) {
  while game.stage != stage { game.play(:proceed) }
}

// Takes the session's votes, and stops at its result.
pub fn declare(edit game: Game) { proceed_to(edit game, :aftermath) }

pub fn split_all(edit game: Game) {
  for proposal in copy game.agenda.order { game.play(:arrange(:split(proposal))) }
}

// Concedes one of the orders on offer, or carries on without, at random.
fn yield_sometimes(edit game: Game) {
  var rng = random.stream(game.seed, 200 + game.session())
  offers = game.offers()
  if offers.get(rng.below(offers.size + 1)) is some(order) { game.play(:concede(order)) }
}

fn serves(proposal: Proposal, aim: Cause) -> Bool {
  proposal.measures().any(measure => measure.cause == aim)
}

// Leaves the paper as the clerk made it.
pub fn idle(edit _: Game) {}

// Hides every rival in the drawer.
pub fn bully(edit game: Game) {
  split_all(edit game)
  for proposal in copy game.agenda.order {
    if not serves(proposal, game.aim) { game.play(:arrange(:shelve(proposal))) }
  }
}

// Makes ten changes at random, of which some aren't allowed.
pub fn meddle(edit game: Game) {
  var rng = random.stream(game.seed, 100 + game.session())
  for _ in 0..10 {
    available = game.agenda.available()
    docket = available.flat_map(proposal => proposal.measures())
    proposal = available[rng.below(available.size)]
    game.play(:arrange(match rng.below(5) {
      0 => :shelve(proposal)
      1 => :restore(proposal)
      2 => :split(proposal)
      3 => :bundle(docket[rng.below(4)], docket[rng.below(4)])
      else => :reorder(proposal, rng.below(5))
    }))
  }
}

// Sounds out the three waverers, and then tries each bundle with each proposal called last.
pub fn scheme(edit game: Game) {
  for member in [Member.cleo, :fitz, :ines] { game.play(:sound_out(member)) }
  split_all(edit game)
  council = game.council()
  best = plans_for(game.agenda).max_by(plan => promise(game, council, plan)) else return
  for change in best { game.play(:arrange(change)) }
}

fn plans_for(agenda: Agenda) -> List<List<Change>> {
  docket = agenda.order.flat_map(proposal => proposal.measures())
  var plans = List<List<Change>>()
  for i, a in docket {
    for b in docket[i..] {
      var bundled = copy agenda
      bundled.apply(:bundle(a, b))
      end = bundled.order.size - 1
      for first in bundled.order {
        for last in bundled.order {
          plans.push([:bundle(a, b), :reorder(first, end), :reorder(last, end)])
        }
      }
    }
  }

  plans
}

fn promise(game: Game, council: Council, plan: [Change]) -> Int {
  var agenda = copy game.agenda
  for change in plan { agenda.apply(change) }
  expected = forecast(council, game.sounded, agenda)
  stones = jar.stones_after(game.history + [expected]).size
  if stones >= jar.capacity { return -100 }
  (if serves(expected.winner, game.aim) { 10 } else { 0 }) - stones
}
