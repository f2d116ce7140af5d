// The town is never stored. It's worked out from the minutes, so it can't drift away from them.
import ./measures { Cause, Measure }
import ./minutes { Minutes }
import ./troubles { Trouble }

pub const houses = 9

// What came after one session. If nothing saved the town, a household left.
pub data Season { trouble: Trouble, saved_by: Measure? }

pub data Town { works: List<Measure> = [], seasons: List<Season> = [] }

pub fn works_after(history: [Minutes]) -> List<Measure> {
  claim every measure: Measure { result.has(measure) == has_passed(history, measure) }

  history.flat_map(minutes => minutes.winner.measures())
}

pub spec fn has_passed(history: [Minutes], measure: Measure) -> Bool {
  any minutes in history { minutes.winner.includes(measure) }
}

// Whether some cause's final step has passed.
pub spec fn is_settled(history: [Minutes]) -> Bool {
  has_passed(history, :dome) or has_passed(history, :gardens) or has_passed(history, :exodus)
}

spec fn Season.follows(self, history: [Minutes]) -> Bool {
  match @saved_by {
    some(work) => (work == @trouble.comfort or work == @trouble.step) and has_passed(history, work)
    none => not has_passed(history, @trouble.comfort) and not has_passed(history, @trouble.step)
  }
}

pub fn town_after(almanac: [Trouble], history: [Minutes]) -> Town {
  claim every measure: Measure { result.has(measure) == has_passed(history, measure) }

  // Each session is followed by its own trouble, until the town's fate is settled.
  claim result.seasons.size <= min(almanac.size, history.size)
  claim every session in 0..min(almanac.size, history.size) {
    (session < result.seasons.size) == not is_settled(history[..=session])
  }

  // A trouble strikes just when neither of its remedies had passed by then.
  claim every session, season in result.seasons {
    season.trouble == almanac[session] and season.follows(history[..=session])
  }

  var seasons = List<Season>()
  for session, trouble in almanac {
    if session >= history.size { break }
    at_the_time = Town { works: works_after(history[..=session]) }

    // The story ends once the town's fate is settled, so no rain falls through a finished dome.
    if at_the_time.fate() is none {
      seasons.push(Season { trouble, saved_by: at_the_time.defense_against(trouble) })
    }
  }

  Town { works: works_after(history), seasons }
}

pub fn Town.has(self, measure: Measure) -> Bool { @works.has(measure) }

pub fn Town.defense_against(self, trouble: Trouble) -> Measure? {
  claim (result is none) == (not @has(trouble.comfort) and not @has(trouble.step))
  claim if result is some(defense) { @has(defense) }

  [trouble.comfort, trouble.step].first_where(measure => @has(measure))
}

pub fn Town.fate(self) -> Cause? {
  claim match result {
    some(:seal) => @has(:dome)
    some(:farm) => @has(:gardens)
    some(:move) => @has(:exodus)
    none => not @has(:dome) and not @has(:gardens) and not @has(:exodus)
  }

  (try @works.first_where(work => work.is_final())).cause
}

pub fn Town.progress(self, cause: Cause) -> Int { cause.steps().count(step => @has(step)) }

pub fn Town.households(self) -> Int { houses - @seasons.count(season => season.saved_by is none) }

fn Town.next_step(self, cause: Cause) -> Measure? {
  claim every measure: Measure {
    (result == measure) == (measure.cause == cause and @is_ready_for(measure))
  }

  Measure.all.first_where(step => step.cause == cause and not @has(step))
}

// Whether a measure is unbuilt, and all the steps that lead up to it are built.
pub spec fn Town.is_ready_for(self, measure: Measure) -> Bool {
  not @has(measure) and every earlier: Measure {
    if earlier.precedes(measure) { @has(earlier) }
  }
}

// A session's business is each cause's next step, and the comfort that suits the coming trouble.
pub fn Town.docket(self, coming: Trouble) -> List<Measure> {
  // The council is asked for all that's due, once each, and for nothing else.
  claim every measure: Measure {
    result.count(it => it == measure) == Int(@is_due(measure, coming))
  }

  var docket = Cause.all.filter_map(cause => @next_step(cause))
  prove every measure: Measure {
    docket.count(it => it == measure)
      == Int(@next_step(:seal) == measure)
        + Int(@next_step(:farm) == measure)
        + Int(@next_step(:move) == measure)
  }

  if not @has(coming.comfort) { docket.push(coming.comfort) }
  docket
}

pub spec fn Town.is_due(self, measure: Measure, coming: Trouble) -> Bool {
  @is_ready_for(measure) and (measure.cause is not none or measure == coming.comfort)
}
