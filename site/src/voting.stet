// How the council votes: two proposals at a time, with the winner staying on to meet the next.
import json { Json }
import ./measures { Proposal }
import ./members { Member, majority, seats }

// One member's proposals, best first.
pub type Ranking = List<Proposal>

// A ranking for each seat.
pub type Rankings = List<Ranking> where it.size == seats

// Whether `a` comes before `b` in a ranking.
pub fn prefers(ranking: [Proposal], a: Proposal, b: Proposal) -> Bool {
  claim result == any i in 0..ranking.size {
    ranking[i] == a and every j in 0..=i { ranking[j] != b }
  }

  for proposal in ranking {
    if proposal == b { return false }
    if proposal == a { return true }
  }

  false
}

// How many members rank `a` above `b`.
pub fn support(rankings: Rankings, a: Proposal, b: Proposal) -> Int {
  rankings.count(ranking => prefers(ranking, a, b))
}

// The holder has won every vote since it was called, and the challenger is next on the agenda.
pub type Side = holder | challenger
pub type Votes = List<Side> where it.size == seats

// One recorded vote of the whole council. No tally is stored, so none can disagree with the votes.
pub data Division { holder: Proposal, challenger: Proposal, votes: Votes }

pub fn Division.proposal(self, side: Side) -> Proposal {
  if side is :holder { @holder } else { @challenger }
}

pub fn Division.vote_of(self, member: Member) -> Side { @votes[Int(member)] }

pub fn Division.voters(self, side: Side) -> List<Member> {
  claim every member: Member { result.has(member) == (@votes[Int(member)] == side) }

  Member.all.filter(member => @vote_of(member) == side)
}

pub fn Division.tally(self, side: Side) -> Int { @votes.count(vote => vote == side) }

// Nobody's vote is lost, and there's no tenth for the Chair.
pub proof fn nine_votes_are_counted(division: Division) {
  claim division.tally(:holder) + division.tally(:challenger) == 9
  claim every side: Side { division.tally(side) == division.voters(side).size }
}

pub fn Division.winning_side(self) -> Side {
  // The smaller side never wins.
  claim @votes.count(vote => vote == result) >= 5

  if @tally(:challenger) >= majority { :challenger } else { :holder }
}

pub fn Division.winner(self) -> Proposal { @proposal(@winning_side()) }

// Whether each member voted for the challenger just if they ranked it above the holder.
pub fn Division.follows(self, rankings: Rankings) -> Bool {
  Member.all.all(
    member => (@vote_of(member) is :challenger)
      == prefers(rankings[Int(member)], @challenger, @holder)
  )
}

// A recorded tally is the number of members who ranked the challenger higher.
pub proof fn tally_is_support(division: Division, rankings: Rankings) {
  require division.follows(rankings)
  claim division.tally(:challenger) == support(rankings, division.challenger, division.holder)
}

pub fn divide(rankings: Rankings, holder: Proposal, challenger: Proposal) -> Division {
  claim result.holder == holder and result.challenger == challenger
  claim result.follows(rankings)
  claim result.tally(:challenger) == support(rankings, challenger, holder)

  votes = rankings.map(ranking => if prefers(ranking, challenger, holder) {
    Side.challenger
  } else {
    Side.holder
  })

  Division { holder, challenger, votes }
}

pub fn vote_in_order(rankings: Rankings, order: [Proposal]) -> List<Division> {
  require order.size >= 2
  claim result.size == order.size - 1
  claim every i, division in result {
    division.follows(rankings) and division.challenger == order[i + 1]
  }

  claim every division in result { order.has(division.winner()) }
  claim result[0].holder == order[0]
  claim every i in 1..result.size { result[i].holder == result[i - 1].winner() }

  var divisions = List<Division>(), holder = order[0]
  for challenger in order[1..] {
    invariant if divisions.is_empty() {
      holder == order[0]
    } else {
      divisions[0].holder == order[0] and holder == divisions[divisions.size - 1].winner()
    }

    division = divide(rankings, holder, challenger)
    holder = division.winner()
    divisions.push(division)
  }

  divisions
}

pub Side is Json
pub Division is Json
