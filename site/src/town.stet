// The town is never stored. It's worked out from the minutes, so it can't drift away from them.
import ./measures { Cause, Measure }
import ./minutes { Minutes }
import ./troubles { Trouble }

pub const houses = 9

// What came after one session. If nothing saved the town, a household left.
pub data Season { trouble: Trouble, saved_by: Measure? }

pub data Town { works: List<Measure> = [], seasons: List<Season> = [] }

pub fn works_after(history: [Minutes]) -> List<Measure> {
  claim every measure: Measure { result.has(measure) == has_passed(history, measure) }

  history.flat_map(minutes => minutes.winner.measures())
}

pub spec fn has_passed(history: [Minutes], measure: Measure) -> Bool {
  any minutes in history { minutes.winner.includes(measure) }
}

// Whether some cause's final step has passed.
pub spec fn is_settled(history: [Minutes]) -> Bool {
  has_passed(history, :dome) or has_passed(history, :gardens) or has_passed(history, :exodus)
}

pub fn town_after(almanac: [Trouble], history: [Minutes]) -> Town {
  claim every measure: Measure { result.has(measure) == has_passed(history, measure) }

  var seasons = List<Season>()
  for session, trouble in almanac {
    if session >= history.size { break }
    at_the_time = Town { works: works_after(history[..=session]) }

    // The story ends once the town's fate is settled, so no rain falls through a finished dome.
    if at_the_time.fate() is none {
      seasons.push(Season { trouble, saved_by: at_the_time.defense_against(trouble) })
    }
  }

  Town { works: works_after(history), seasons }
}

pub fn Town.has(self, measure: Measure) -> Bool { @works.has(measure) }

pub fn Town.defense_against(self, trouble: Trouble) -> Measure? {
  claim (result is none) == (not @has(trouble.comfort) and not @has(trouble.step))
  claim if result is some(defense) { @has(defense) }

  [trouble.comfort, trouble.step].first_where(measure => @has(measure))
}

pub fn Town.fate(self) -> Cause? {
  claim match result {
    some(:seal) => @has(:dome)
    some(:farm) => @has(:gardens)
    some(:move) => @has(:exodus)
    none => not @has(:dome) and not @has(:gardens) and not @has(:exodus)
  }

  (try @works.first_where(work => work.is_final())).cause
}

pub fn Town.progress(self, cause: Cause) -> Int { cause.steps().count(step => @has(step)) }

pub fn Town.households(self) -> Int { houses - @seasons.count(season => season.saved_by is none) }

// A session's business is each cause's next step, and the comfort that suits the coming trouble.
pub fn Town.docket(self, coming: Trouble) -> List<Measure> {
  // The council is never asked again for something that it has built.
  claim every measure in result { not @has(measure) }

  var docket = Cause.all.filter_map(cause => cause.steps().first_where(step => not @has(step)))
  if not @has(coming.comfort) { docket.push(coming.comfort) }
  docket
}
