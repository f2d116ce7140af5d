// What follows from a Game's claims, for any term that was played or read from a save.
import ./agenda { Agenda, plain_papers_agree }
import ./game { Game, is_due_after, is_lawful, is_over }
import ./measures { Cause, Measure }
import ./minutes { a_beatable_opener_loses }
import ./opinions { any_opener_has_a_rival, council_for, rankings_of }
import ./town { Town, has_passed }
import ./troubles { almanac }
import ./voting { support }

// No session is held, or even opened, once the jar is full or a cause is finished.
pub proof fn no_session_follows_an_ending(game: Game) {
  claim every session in 0..game.history.size { not is_over(game.history[..session]) }
  claim if is_over(game.history) { game.stage is :aftermath | :farewell }
  claim if game.stage is :farewell { is_over(game.history) }
}

// A step passes in a later session than all the steps before it, and nothing passes twice.
pub proof fn steps_pass_in_order(game: Game, session: Size, measure: Measure) {
  require session < game.history.size and game.history[session].winner.includes(measure)
  claim not has_passed(game.history[..session], measure)
  claim every step: Measure {
    if step.precedes(measure) { has_passed(game.history[..session], step) }
  }

  minutes = game.history[session]
  prove minutes.agenda.mentions(measure) >= 1
}

// The roof is never both shut and kept open, and the town never both stays and leaves.
pub proof fn one_final_step_passes_at_most(game: Game, a: Measure, b: Measure) {
  require a.is_final() and has_passed(game.history, a)
  require b.is_final() and has_passed(game.history, b)
  claim a == b

  no_session_follows_an_ending(game)
  last = game.history.size - 1
  prove not has_passed(game.history[..last], a) and not has_passed(game.history[..last], b)
  prove game.history[last].winner.includes(a) and game.history[last].winner.includes(b)
}

// The last scenes tell of a cause just when all four of its steps passed.
pub proof fn a_fate_is_a_finished_cause(game: Game, cause: Cause) {
  claim if game.town() returns town {
    (town.fate() == cause) == every step: Measure {
      if step.cause == cause { has_passed(game.history, step) }
    }
  }

  last: Measure = match cause {
    :seal => :dome
    :farm => :gardens
    :move => :exodus
  }

  if game.history.find_where(minutes => minutes.winner.includes(last)) is some(session) {
    steps_pass_in_order(game, session, last)
    prove every other: Measure {
      if other.is_final() and has_passed(game.history, other) { other == last }
    } by {
      one_final_step_passes_at_most(game, last, other)
    }
  }
}

proof fn the_paper_has_the_docket(game: Game, town: Town) {
  require game.stage is :planning | :voting(_)
  require every measure: Measure { town.has(measure) == has_passed(game.history, measure) }
  claim every measure: Measure {
    game.agenda.mentions(measure)
      == Int(town.is_due(measure, almanac(game.seed)[game.history.size]))
  }
}

// With nothing bundled or shelved, order alone can change the winner: the Chair calls it first.
pub proof fn whatever_is_called_first_loses(game: Game) {
  require game.stage is :planning | :voting(_)
  require game.agenda.is_plain()
  claim if game.outcome() returns minutes { minutes.winner != game.agenda.order[0] }

  order = game.agenda.order
  if game.outcome() returns minutes {
    (town, coming) = (game.town(), almanac(game.seed)[game.history.size])
    council = council_for(game.seed, town, coming)
    plain = Agenda(town.docket(coming))
    the_paper_has_the_docket(game, town)
    plain_papers_agree(game.agenda, plain)
    any_opener_has_a_rival(council, plain.order, game.agenda)
    prove minutes.rankings == rankings_of(council, game.agenda)
    prove any rival in order { support(minutes.rankings, rival, order[0]) >= 5 }
    if order.find_where(rival => support(minutes.rankings, rival, order[0]) >= 5) is some(rival) {
      a_beatable_opener_loses(minutes, rival)
    }
  }
}
