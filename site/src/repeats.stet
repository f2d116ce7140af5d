// "Same as last time", which arranges a session's business as the last session's was.
import ./agenda { Agenda }
import ./concessions { has_conceded, keeps_orders }
import ./game { Game, is_due_after, is_lawful }
import ./measures { Cause, Measure }
import ./minutes { Minutes, sessions }
import ./stand_ins {
  a_lone_measure_fills_its_cause, are_alike, arranged_like, is_stand_in, pair_off, places_for,
  would_hide_final,
}
import ./town { has_passed, is_settled }
import ./troubles { Trouble, almanac }

pub fn can_repeat(game: Game) -> Bool { game.stage is :planning and not game.history.is_empty() }

// This session's business, arranged as last session's was when its vote was called.
pub fn repeated(game: Game) -> Agenda {
  require can_repeat(game)
  claim is_lawful(game.history, game.coming(), result)

  // It has last session's order, bundles and drawer, unless that would break another rule.
  spec last = game.latest().agenda
  spec bundles_final = any proposal in last.order + last.drawer {
    proposal is :bundle(a, b) and any step: Measure {
      step.is_final() and game.is_due(step) and (step.cause == a.cause or step.cause == b.cause)
    }
  }

  claim if keeps_orders(game.history, last) and not bundles_final {
    are_alike(result.order, last.order) and are_alike(result.drawer, last.drawer)
  }

  // Under The Open Drawer, what was shelved comes first.
  claim if has_conceded(game.history, :open_drawer)
      and not (last.has_bundle() and has_conceded(game.history, :one_question))
      and not bundles_final {
    are_alike(result.order, last.drawer + last.order)
  }

  docket = game.docket()
  proof sessions_pair_off(game, docket)
  prove every step in docket { game.is_due(step) }
  arranged_like(
    game.latest().agenda,
    docket,
    may_bundle: not game.is_bound_by(:one_question),
    may_shelve: not game.is_bound_by(:open_drawer),
  )
}

// A rule that keeps last session's arrangement from being repeated exactly.
pub type Obstacle = one_question | final_step | open_drawer

// One Question at a Time splits every bundle, so a final step is then no further obstacle.
pub fn obstacles(game: Game) -> List<Obstacle> {
  require can_repeat(game)

  last = game.latest().agenda
  var found = List<Obstacle>()
  if last.has_bundle() {
    docket = game.docket()
    if game.is_bound_by(:one_question) {
      found.push(:one_question)
    } else if last.available().any(proposal => would_hide_final(proposal, docket)) {
      found.push(:final_step)
    }
  }

  if not last.drawer.is_empty() and game.is_bound_by(:open_drawer) { found.push(:open_drawer) }
  found
}

// The paper is the same whatever has been arranged this session, so a second press changes nothing.
pub proof fn a_repeat_ignores_this_session(a: Game, b: Game) {
  require a.stage is :planning and b.stage is :planning and a.history.size > 0
  require a.seed == b.seed and identical(a.history, b.history)
  claim repeated(a) == repeated(b)
}

// Everything in last session's business has just one stand-in in this session's.
proof fn sessions_pair_off(game: Game, docket: [Measure]) {
  require can_repeat(game)
  require every measure: Measure {
    docket.count(it => it == measure) == Int(game.is_due(measure))
  }

  claim pair_off(game.latest().agenda, docket)

  (troubles, held) = (almanac(game.seed), game.history.size)
  a_comfort_is_unbuilt_until_due(game, held - 1)
  a_comfort_is_unbuilt_until_due(game, held)
  one_of_each_is_due(game.history[..held - 1], troubles[held - 1])
  one_of_each_is_due(game.history, troubles[held])
  last = game.latest().agenda
  prove every measure: Measure {
    if is_due_after(game.history[..held - 1], measure, troubles[held - 1]) {
      places_for(last, measure.cause) == 1
    }
  } by {
    a_lone_measure_fills_its_cause(last, measure)
  }

  prove every measure: Measure {
    docket.count(it => it == measure) == Int(is_stand_in(measure, docket))
  } by {
    if docket.first_where(it => it.cause == measure.cause) is some(first) {
      prove docket.count(it => it == first) >= 1
      prove game.is_due(first)
    }
  }
}

// Each trouble comes once, and its comfort is only put to the council then.
proof fn a_comfort_is_unbuilt_until_due(game: Game, session: Size) {
  require session <= game.history.size and session < sessions
  claim not has_passed(game.history[..session], almanac(game.seed)[session].comfort)

  troubles = almanac(game.seed)
  comfort = troubles[session].comfort
  permutation_distinct(troubles, Trouble.all, trouble => trouble.comfort)
  if game.history[..session].find_where(it => it.winner.includes(comfort)) is some(earlier) {
    prove game.history[earlier].agenda.mentions(comfort) >= 1
    prove troubles[earlier].comfort == comfort
  }
}

proof fn one_of_each_is_due(history: [Minutes], coming: Trouble) {
  require not is_settled(history) and not has_passed(history, coming.comfort)
  claim every cause: Cause? {
    any measure: Measure {
      measure.cause == cause and is_due_after(history, measure, coming)
    }
  }

  claim every a: Measure {
    every b: Measure {
      if a.cause == b.cause
          and is_due_after(history, a, coming)
          and is_due_after(history, b, coming) {
        a == b
      }
    }
  }
}
