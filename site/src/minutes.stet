// The record of one session: what the members wanted, how they voted, and who cried foul.
import json { Json }
import ./agenda { Agenda }
import ./measures { Proposal }
import ./members { Member, majority }
import ./standing_orders { StandingOrder }
import ./voting { Division, Rankings, prefers, support, vote_in_order }

// The most sessions that a term can have.
pub const sessions = 6

// A member says that the council would rather have had `preferred`.
pub data Accusation { key member: Member, preferred: Proposal }

pub type Minutes {
  pub readonly agenda: Agenda,
  pub readonly rankings: Rankings,
  pub readonly divisions: List<Division>,
  pub readonly winner: Proposal,
  pub readonly concession: StandingOrder? = none,
}
  // Each member ranks all that was available, and nothing else.
  claim every ranking in @rankings { @agenda.is_ranked_by(ranking) }
  // There's a vote on each proposal in the Chair's order, cast from the members' rankings.
  claim @divisions.size == @agenda.order.size - 1
  claim every i, division in @divisions {
    division.follows(@rankings) and division.challenger == @agenda.order[i + 1]
  }
  // Each vote's winner goes on to the next, and the last one's passes.
  claim @divisions[0].holder == @agenda.order[0]
  claim every i in 1..@divisions.size { @divisions[i].holder == @divisions[i - 1].winner() }
  claim @winner == @divisions[@divisions.size - 1].winner()
  // Nothing passes that wasn't put to the council.
  claim @agenda.order.has(@winner)

pub fn hold_session(agenda: Agenda, rankings: Rankings) -> Minutes {
  proved require every ranking in rankings { agenda.is_ranked_by(ranking) }
  claim result.agenda == agenda and result.rankings == rankings and result.concession is none

  divisions = vote_in_order(rankings, agenda.order)
  Minutes { agenda, rankings, winner: divisions[divisions.size - 1].winner(), divisions }
}

pub fn Minutes.concede(edit self, order: StandingOrder) {
  claim @adds_concession(old self, order)

  @concession = order
}

// Whether these minutes are the same as those before, apart from an order that's been conceded.
pub spec fn Minutes.adds_concession(self, before: Minutes, order: StandingOrder) -> Bool {
  @concession == order
    and @agenda == before.agenda
    and @rankings == before.rankings
    and @divisions == before.divisions
    and @winner == before.winner
}

// The Chair can sink any proposal that a majority would trade for another, by calling it first.
pub proof fn a_beatable_opener_loses(minutes: Minutes, rival: Size) {
  require 1 <= rival < minutes.agenda.order.size
  require every i in 1..minutes.agenda.order.size {
    minutes.agenda.order[i] != minutes.agenda.order[0]
  }

  require support(minutes.rankings, minutes.agenda.order[rival], minutes.agenda.order[0]) >= 5
  claim minutes.winner != minutes.agenda.order[0]

  stays_out(minutes, rival - 1, minutes.divisions.size - 1)
}

proof fn stays_out(minutes: Minutes, lost: Int, round: Int) {
  require 0 <= lost <= round < minutes.divisions.size
  require every i in 1..minutes.agenda.order.size {
    minutes.agenda.order[i] != minutes.agenda.order[0]
  }

  require minutes.divisions[lost].winner() != minutes.agenda.order[0]
  claim minutes.divisions[round].winner() != minutes.agenda.order[0]

  if round > lost { stays_out(minutes, lost, round - 1) }
}

pub fn Minutes.first_choice(self, member: Member) -> Proposal? { @rankings[Int(member)].first() }

// How many members would rather have had this proposal than the winner.
pub fn Minutes.backing(self, proposal: Proposal) -> Int { support(@rankings, proposal, @winner) }

// Whether a member's first choice was available, and at least five ranked it above the winner.
pub spec fn Minutes.has_wronged(self, member: Member) -> Bool {
  @rankings[Int(member)].first() is some(favorite)
    and (@agenda.order.has(favorite) or @agenda.drawer.has(favorite))
    and @rankings.count(ranking => prefers(ranking, favorite, @winner)) >= 5
}

// A member accuses the Chair if their own first choice would have beaten the winner.
pub fn Minutes.accusations(self) -> List<Accusation> {
  claim every accusation in result {
    (@agenda.order.has(accusation.preferred) or @agenda.drawer.has(accusation.preferred))
      and @rankings.count(ranking => prefers(ranking, accusation.preferred, @winner)) >= 5
  }

  // Nobody complains of getting just what they wanted.
  claim every accusation in result { @first_choice(accusation.member) != @winner }

  // Nor does anybody with a case keep quiet.
  claim every member: Member {
    if @first_choice(member) is some(preferred)
        and @agenda.available().has(preferred)
        and @backing(preferred) >= 5 {
      result.has(Accusation { member, preferred })
    }
  }

  // Each member speaks once at most, and only for their own first choice.
  claim result.size <= 9
  claim every accusation in result { @first_choice(accusation.member) == accusation.preferred }
  claim every member: Member {
    result.count(accusation => accusation.member == member) == Int(@has_wronged(member))
  }

  var accusations = List<Accusation>()
  for seat, speaker in Member.all {
    invariant accusations.size <= seat
    invariant every member: Member {
      accusations.count(accusation => accusation.member == member)
        == Int(Int(member) < seat and @has_wronged(member))
    }

    invariant every member: Member {
      if Int(member) < seat and @accusation_by(member) is some(made) { accusations.has(made) }
    }

    if @accusation_by(speaker) is some(accusation) { accusations.push(accusation) }
  }

  accusations
}

pub fn Minutes.accusers(self) -> List<Member> {
  @accusations().map(accusation => accusation.member)
}

fn Minutes.accusation_by(self, member: Member) -> Accusation? {
  claim (result is not none) == @has_wronged(member)

  preferred = try @first_choice(member)
  if not @agenda.offers(preferred) or @backing(preferred) < majority { return none }
  Accusation { member, preferred }
}

pub Minutes is Json
