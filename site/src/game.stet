// A whole term of office, from the first session to the last word.
import json { Json }
import ./agenda { Agenda, Change }
import ./concessions { has_conceded, keeps_orders, may_concede, offers_after }
import ./jar
import ./measures { Cause, Measure }
import ./members { Member }
import ./minutes { Minutes, hold_session, sessions }
import ./opinions { Council, Mind, as_known, council_for, rankings_of }
import ./repeats { can_repeat, repeated }
import ./standing_orders { StandingOrder }
import ./town { Town, has_passed, is_settled, town_after, works_after }
import ./troubles { Trouble, almanac }

pub const soundings = 3

// `shown` is how many of the session's votes the player has seen.
pub type Stage = planning | voting(shown: Size) | aftermath | farewell
pub type Ending = noticed | thanked
pub type Move = arrange(Change) | repeat | sound_out(Member) | concede(StandingOrder) | proceed

pub type Game {
  pub readonly seed: Int,
  pub readonly aim: Cause,
  pub readonly history: List<Minutes> = [],
  pub readonly stage: Stage = :planning,
  pub readonly agenda: Agenda,
  pub readonly sounded: List<Member> = [],
}
  claim @history.size <= sessions and @sounded.size <= soundings
  claim match @stage {
    :planning => @history.size < sessions
    :voting(shown) => @history.size < sessions and 1 <= shown < @agenda.order.size
    :aftermath | :farewell => @history.size > 0
  }
  // Every session, past or present, was in order. A save is checked for this as it's read.
  claim every session, minutes in @history {
    is_in_order(@seed, @history[..session], minutes.agenda)
  }
  claim match @stage {
    :planning | :voting(_) => is_in_order(@seed, @history, @agenda)
    :aftermath | :farewell => @agenda == @history[@history.size - 1].agenda
  }
  claim if @stage is :farewell { ending_after(@history) is not none }
  // Each concession was on offer, and nobody was sounded out against an order.
  claim every session, minutes in @history {
    if minutes.concession is some(order) { may_concede(@history[..session], minutes, order) }
  }
  claim @sounded.is_empty() or match @stage {
    :planning | :voting(_) => not has_conceded(@history, :no_quiet_words)
    :aftermath | :farewell => not has_conceded(@history[..@history.size - 1], :no_quiet_words)
  }

// The trouble that's coming in the session after these.
spec fn trouble_after(seed: Int, history: [Minutes]) -> Trouble { almanac(seed)[history.size] }

// Whether the term is still running, and the agenda keeps to the standing orders and has just the
// business that's due, once each.
pub spec fn is_lawful(earlier: [Minutes], coming: Trouble, agenda: Agenda) -> Bool {
  not is_over(earlier) and keeps_orders(earlier, agenda) and every measure: Measure {
    agenda.mentions(measure) == Int(is_due_after(earlier, measure, coming))
  }
}

fn is_in_order(seed: Int, earlier: [Minutes], agenda: Agenda) -> Bool {
  claim result == (earlier.size < 6 and is_lawful(earlier, trouble_after(seed, earlier), agenda))
  claim never panics
  claim terminates

  earlier.size < sessions
    and ending_after(earlier) is none
    and keeps_orders(earlier, agenda)
    and agenda.covers(docket_after(seed, earlier))
}

fn docket_after(seed: Int, history: [Minutes]) -> List<Measure> {
  require history.size < sessions
  claim every measure: Measure {
    result.count(it => it == measure)
      == Int(is_due_after(history, measure, trouble_after(seed, history)))
  }

  Town { works: works_after(history) }.docket(almanac(seed)[history.size])
}

pub spec fn is_due_after(history: [Minutes], measure: Measure, coming: Trouble) -> Bool {
  not has_passed(history, measure)
    and (measure.cause is not none or measure == coming.comfort)
    and every step in Measure.all {
      if step.precedes(measure) { has_passed(history, step) }
    }
}

pub fn Game.new(seed: Int, aim: Cause) -> Game {
  claim result.seed == seed and result.aim == aim
  claim result.history.is_empty() and result.stage is :planning

  Game { seed, aim, agenda: clerks_draft(seed, []) }
}

// The agenda that the Chair is handed. In every other session, two measures arrive bundled,
// unless a standing order forbids it.
fn clerks_draft(seed: Int, history: [Minutes]) -> Agenda {
  claim is_over(history) or is_lawful(history, trouble_after(seed, history), result)

  coming = almanac(seed)[history.size]
  docket = docket_after(seed, history)
  var agenda = Agenda(docket)
  if history.size % 2 == 1 and not has_conceded(history, :one_question) {
    agenda.apply(:bundle(docket[Int(coming) % Cause.all.size], coming.comfort))
  }

  agenda
}

pub fn Game.town(self) -> Town {
  claim every measure: Measure { result.has(measure) == has_passed(@history, measure) }

  town_after(almanac(@seed), @history)
}

// Sessions are counted from 1. One stays current until the next is opened.
pub fn Game.session(self) -> Int {
  if @stage is :planning | :voting(_) { @history.size + 1 } else { @history.size }
}

// The minutes of the last session whose result was declared.
pub fn Game.latest(self) -> read Minutes {
  require not @history.is_empty()
  claim @history.last() == result

  @history[@history.size - 1]
}

// The trouble that follows the current session.
pub fn Game.coming(self) -> Trouble {
  claim if @stage is :planning | :voting(_) { result == trouble_after(@seed, @history) }

  almanac(@seed)[@session() - 1]
}

pub spec fn Game.is_due(self, measure: Measure) -> Bool {
  is_due_after(@history, measure, @coming())
}

// The measures that are due in the session that's being planned.
pub fn Game.docket(self) -> List<Measure> {
  require @stage is :planning
  claim every measure: Measure { result.count(it => it == measure) == Int(@is_due(measure)) }

  docket_after(@seed, @history)
}

// What the members want in the current session, secrets and all.
pub fn Game.council(self) -> Council {
  // Their minds are made up in the town as it stands, and not as it stood in an earlier session.
  claim if @stage is :planning | :voting(_) { result == council_for(@seed, @town(), @coming()) }

  @council_in(@session())
}

pub fn Game.council_in(self, session: Int) -> Council {
  troubles = almanac(@seed)
  council_for(@seed, town_after(troubles, @history[..session - 1]), troubles[session - 1])
}

// The members who speak for a different cause than they did in the last session.
pub fn Game.converts(self) -> List<Mind> {
  if @session() == 1 { return [] }
  before = @council_in(@session() - 1)
  @council().filter(mind => mind.banner() != before[Int(mind.member)].banner())
}

// The session as it will really go, if the gavel falls on this agenda.
pub fn Game.outcome(self) -> Minutes {
  claim result.agenda == @agenda
  claim every seat, mind in @council() { result.rankings[seat] == mind.rank(@agenda.available()) }

  hold_session(@agenda, rankings_of(@council(), @agenda))
}

// The session as the clerk expects it to go, knowing only what the Chair does.
pub fn forecast(council: Council, sounded: [Member], agenda: Agenda) -> Minutes {
  // It's right about whoever was sounded out, and gives away nobody else's secret.
  claim result.agenda == agenda
  claim every seat, mind in council {
    if sounded.has(mind.member) {
      result.rankings[seat] == mind.rank(agenda.available())
    } else {
      result.rankings[seat] == Mind { ..mind, secret: none }.rank(agenda.available())
    }
  }

  hold_session(agenda, rankings_of(as_known(council, sounded), agenda))
}

// A term ends when the Chair moves on from a seventh stone, a final step or a sixth session.
pub spec fn is_over(history: [Minutes]) -> Bool {
  jar.all_grudges(history) >= 7 or is_settled(history) or history.size >= 6
}

// How the term ends if the Chair moves on now. Until then, a concession may still save it.
pub fn Game.ending(self) -> Ending? {
  // It takes seven stones to remove the Chair, and seven always do.
  claim (result == Ending.noticed) == (jar.all_grudges(@history) >= 7)
  claim (result is not none) == is_over(@history)

  ending_after(@history)
}

fn ending_after(history: [Minutes]) -> Ending? {
  require history.size <= sessions
  claim (result == Ending.noticed) == (jar.all_grudges(history) >= 7)
  claim (result is not none) == is_over(history)

  if jar.stones_after(history).size >= jar.capacity { return :noticed }
  town = Town { works: works_after(history) }
  if town.fate() is not none or history.size == sessions { return :thanked }
  none
}

// The standing orders that the Chair could concede now.
pub fn Game.offers(self) -> List<StandingOrder> {
  claim every order: StandingOrder { result.has(order) == @is_offering(order) }

  if @stage is not :aftermath { return [] }
  offers_after(@history[..@history.size - 1], @latest())
}

pub spec fn Game.is_offering(self, order: StandingOrder) -> Bool {
  @stage is :aftermath
    and @latest().concession is none
    and may_concede(@history[..@history.size - 1], @latest(), order)
}

// Whether a standing order binds the current session.
pub fn Game.is_bound_by(self, order: StandingOrder) -> Bool {
  has_conceded(@history[..@session() - 1], order)
}

pub fn Game.allows(self, change: Change) -> Bool {
  if change is :shelve(_) and @is_bound_by(:open_drawer) { return false }
  if change is :bundle(_, _) and @is_bound_by(:one_question) { return false }
  @stage is :planning and @agenda.allows(change)
}

// The measures that the Chair could bundle this one with.
pub fn Game.partners(self, measure: Measure) -> List<Measure> {
  @agenda.partners(measure).filter(other => @allows(:bundle(measure, other)))
}

pub fn Game.can_sound_out(self, member: Member) -> Bool {
  if @is_bound_by(:no_quiet_words) { return false }
  @stage is :planning and @sounded.size < soundings and not @sounded.has(member)
}

// Whether every one of the session's votes has been taken, so that the result is next.
pub spec fn Game.awaits_declaration(self) -> Bool {
  @stage is :voting(shown) and shown == @agenda.order.size - 1
}

// A move that doesn't suit the moment does nothing.
pub fn Game.play(edit self, move: Move) {
  // An order that's on offer is noted in the latest minutes. Nothing else in them is ever
  // rewritten, and new ones come from the members' rankings at that moment.
  claim if move is :concede(order) and (old self).is_offering(order) {
    last = (old @history).size - 1
    @history[..last] == (old @history)[..last]
      and @latest().adds_concession((old self).latest(), order)
  } else {
    @history == old @history or @history == old @history + [(old self).outcome()]
  }

  // A concession takes out each accuser's new stone and no other, and always saves the term.
  claim if move is :concede(order) and (old self).is_offering(order) {
    not is_over(@history) and every member: Member {
      jar.grudges(@history, member)
        == jar.grudges(old @history, member) - Int(@latest().has_wronged(member))
    }
  }

  // A declared result always reaches the minutes, and no other move adds to them.
  claim @history.size
    == (old @history).size + Int(move is :proceed and (old self).awaits_declaration())

  // No vote is skipped, and another session opens just when the term hasn't ended.
  claim if move is :proceed {
    match old @stage {
      :planning => @stage is :voting(1)
      :voting(_) if (old self).awaits_declaration() => @stage is :aftermath
      :voting(shown) => @stage is :voting(next) and next == shown + 1
      :aftermath => @stage == if is_over(@history) { Stage.farewell } else { Stage.planning }
      :farewell => @stage is :farewell
    }
  } else {
    @stage == old @stage
  }

  // The paper is fixed once the vote is called, and the town's luck and the Chair's aim always are.
  claim @stage is :planning or @agenda == old @agenda
  claim @seed == old @seed and @aim == old @aim

  // Until then, the paper changes as the Chair asks, if no order forbids it, and at no other time.
  claim if old @stage is :planning {
    if move is :arrange(change)
        and not (change is :shelve(_) and has_conceded(@history, :open_drawer))
        and not (change is :bundle(_, _) and has_conceded(@history, :one_question)) {
      @agenda.results_from(old @agenda, change)
    } else if move is :repeat and @history.size > 0 {
      @agenda == repeated(old self)
    } else {
      @agenda == old @agenda
    }
  }

  // Repeating last session's arrangement costs no sounding, and gives none back.
  claim if move is :repeat { @sounded == old @sounded }

  match move {
    :arrange(change) => if @allows(change) { @agenda.apply(change) }
    :repeat => if can_repeat(self) { @agenda = repeated(self) }
    :sound_out(member) => if @can_sound_out(member) { @sounded.push(member) }
    :concede(order) => if @offers().has(order) { @concede(order) }
    :proceed => @proceed()
  }
}

fn Game.concede(edit self, order: StandingOrder) {
  proved require @is_offering(order)

  last = @history.size - 1
  spec before = @history[last]
  @history[last].concede(order)
  proof a_concession_saves_the_term(@history, before, order)
}

fn Game.proceed(edit self) {
  match @stage {
    :planning => @stage = :voting(1)
    :voting(shown) if shown + 1 < @agenda.order.size => @stage = :voting(shown + 1)
    :voting(_) => {
      @history.push(@outcome())
      @stage = :aftermath
    }
    :aftermath if @ending() is none => {
      @agenda = clerks_draft(@seed, @history)
      @sounded.clear()
      @stage = :planning
    }
    :aftermath | :farewell => @stage = :farewell
  }
}

// The jar is left no fuller than it was before the session.
proof fn a_concession_saves_the_term(history: [Minutes], before: Minutes, order: StandingOrder) {
  require history.size > 0 and not is_over(history[..history.size - 1])
  require history[history.size - 1].adds_concession(before, order)
  require may_concede(history[..history.size - 1], before, order)
  claim not is_over(history)

  earlier = history[..history.size - 1]
  prove every member: Member { jar.grudges(history, member) <= jar.grudges(earlier, member) }
  prove jar.all_grudges(history) <= jar.all_grudges(earlier)
}

pub Stage is Json
pub Game is Json
