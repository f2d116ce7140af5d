// What follows from a Game's claims, for any term that was played or read from a save.
import ./agenda { Agenda, plain_papers_agree }
import ./game { Game, is_over }
import ./measures { Cause, Measure }
import ./minutes { a_beatable_opener_loses }
import ./opinions { any_opener_has_a_rival, council_for, rankings_of }
import ./standing_orders { StandingOrder }
import ./town { Town, has_passed }
import ./voting { support }

// No session is held, or even opened, once the jar is full or a cause is finished.
pub proof fn no_session_follows_an_ending(game: Game) {
  claim every session in 0..game.history.size { not is_over(game.history[..session]) }
  claim if is_over(game.history) { game.stage is :aftermath | :farewell }
  claim if game.stage is :farewell { is_over(game.history) }
}

// Whether the paper, with its drawer, has nothing that this order forbids.
spec fn obeys(agenda: Agenda, order: StandingOrder) -> Bool {
  match order {
    :open_drawer => agenda.drawer.size == 0
    :one_question => (every proposal in agenda.order { proposal is not :bundle(_, _) })
      and every proposal in agenda.drawer { proposal is not :bundle(_, _) }
    :no_quiet_words | :neutral_clerk => true
  }
}

// Once an order is conceded, no later session breaks it, including the one that's under way.
pub proof fn an_order_is_never_broken(game: Game, session: Size, order: StandingOrder) {
  require session < game.history.size and game.history[session].concession == order
  claim every later in session + 1..game.history.size { obeys(game.history[later].agenda, order) }
  claim if game.session() > session + 1 {
    obeys(game.agenda, order) and (order is not :no_quiet_words or game.sounded.is_empty())
  }

  // That's also what the page asks, before it shows a forecast.
  claim if game.session() > session + 1 { game.is_bound_by(order) }
}

// The Chair never gets stones back for a power that's already gone, or more than twice a term.
pub proof fn concessions_are_few(game: Game) {
  claim game.history.count(minutes => minutes.concession is not none) <= 2
  claim every later, minutes in game.history {
    every earlier in 0..later {
      minutes.concession is none or minutes.concession != game.history[earlier].concession
    }
  }

  two_concessions_at_most(game, game.history.size)
}

proof fn two_concessions_at_most(game: Game, held: Size) {
  require held <= game.history.size
  claim game.history[..held].count(minutes => minutes.concession is not none) <= 2

  if held > 0 { two_concessions_at_most(game, held - 1) }
}

// A step passes in a later session than all the steps before it, and nothing passes twice.
pub proof fn steps_pass_in_order(game: Game, session: Size, measure: Measure) {
  require session < game.history.size and game.history[session].winner.includes(measure)
  claim not has_passed(game.history[..session], measure)
  claim every step: Measure {
    if step.precedes(measure) { has_passed(game.history[..session], step) }
  }

  minutes = game.history[session]
  prove minutes.agenda.mentions(measure) >= 1
}

// The roof is never both shut and kept open, and the town never both stays and leaves.
pub proof fn one_final_step_passes_at_most(game: Game, a: Measure, b: Measure) {
  require a.is_final() and has_passed(game.history, a)
  require b.is_final() and has_passed(game.history, b)
  claim a == b

  no_session_follows_an_ending(game)
  last = game.history.size - 1
  prove not has_passed(game.history[..last], a) and not has_passed(game.history[..last], b)
  prove game.latest().winner.includes(a) and game.latest().winner.includes(b)
}

// The last scenes tell of a cause just when all four of its steps passed.
pub proof fn a_fate_is_a_finished_cause(game: Game, cause: Cause) {
  claim if game.town() returns town {
    (town.fate() == cause) == every step: Measure {
      if step.cause == cause { has_passed(game.history, step) }
    }
  }

  last: Measure = match cause {
    :seal => :dome
    :farm => :gardens
    :move => :exodus
  }

  if game.history.find_where(minutes => minutes.winner.includes(last)) is some(session) {
    steps_pass_in_order(game, session, last)
    prove every other: Measure {
      if other.is_final() and has_passed(game.history, other) { other == last }
    } by {
      one_final_step_passes_at_most(game, last, other)
    }
  }
}

proof fn the_paper_has_the_docket(game: Game, town: Town) {
  require game.stage is :planning | :voting(_)
  require every measure: Measure { town.has(measure) == has_passed(game.history, measure) }
  claim every measure: Measure {
    game.agenda.mentions(measure) == Int(town.is_due(measure, game.coming()))
  }
}

// With nothing bundled or shelved, order alone can change the winner: the Chair calls it first.
pub proof fn whatever_is_called_first_loses(game: Game) {
  require game.stage is :planning | :voting(_)
  require game.agenda.is_plain()
  claim if game.outcome() returns minutes { minutes.winner != game.agenda.order[0] }

  order = game.agenda.order
  if game.outcome() returns minutes {
    (town, coming) = (game.town(), game.coming())
    council = council_for(game.seed, town, coming)
    plain = Agenda(town.docket(coming))
    the_paper_has_the_docket(game, town)
    plain_papers_agree(game.agenda, plain)
    any_opener_has_a_rival(council, plain.order, game.agenda)
    prove minutes.rankings == rankings_of(council, game.agenda)
    prove any rival in order { support(minutes.rankings, rival, order[0]) >= 5 }
    if order.find_where(rival => support(minutes.rankings, rival, order[0]) >= 5) is some(rival) {
      a_beatable_opener_loses(minutes, rival)
    }
  }
}
