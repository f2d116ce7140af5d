// What the members want in a given session, and how that becomes a ranking.
import random { Rng }
import ./agenda { Agenda }
import ./measures { Cause, Measure, Proposal }
import ./members { Member, majority, seats }
import ./town { Season, Town }
import ./troubles { Trouble, dreaded_by }
import ./voting { Ranking, Rankings, prefers, support }

const secret_weight = 4
const dread_weight = 4
const lesson_weight = 3
const choosy_draws = 60
const max_draws = 10_000

// A feeling about one measure, which a member only admits to when sounded out.
pub data Secret { measure: Measure, is_fond: Bool }

// The appetites are what a member says in public. Doing nothing is worth 0 to everyone.
pub data Mind { key member: Member, for_causes: [Int; 3], for_comfort: Int, secret: Secret? }

pub type Council = List<Mind> where it.size == seats

fn Mind.appetite(self, measure: Measure) -> Int {
  declared = if measure.cause is some(cause) { @for_causes[Int(cause)] } else { @for_comfort }
  match @secret {
    some(secret) if secret.measure == measure =>
      declared + (if secret.is_fond { secret_weight } else { -secret_weight })
    else => declared
  }
}

pub fn Mind.worth(self, proposal: Proposal) -> Int {
  match proposal {
    :nothing => 0
    :single(measure) => @appetite(measure)
    :bundle(a, b) => @appetite(a) + @appetite(b) - @member.thrift
  }
}

// Ties go to the smaller proposal, so where the Chair lists something never changes a ranking.
pub fn Mind.rank(self, proposals: [Proposal]) -> Ranking {
  claim is_permutation(result, proposals)
  claim every i in 1..result.size { @worth(result[i - 1]) >= @worth(result[i]) }
  claim every i in 1..result.size {
    if @worth(result[i - 1]) == @worth(result[i]) { result[i - 1].number() <= result[i].number() }
  }

  claim every proposal: Proposal { result.has(proposal) == proposals.has(proposal) }
  claim every a in proposals {
    every b in proposals { prefers(result, a, b) == @would_trade(b, a) }
  }

  ranking = proposals.sorted_by(proposal => (-@worth(proposal), proposal.number()))
  prove every a in proposals {
    every b in proposals { prefers(ranking, a, b) == @would_trade(b, a) }
  } by {
    the_earlier_is_preferred(self, ranking, a, b)
  }

  ranking
}

proof fn the_earlier_is_preferred(mind: Mind, ranking: [Proposal], a: Proposal, b: Proposal) {
  require ranking.has(a) and ranking.has(b)
  require every later in 0..ranking.size {
    every earlier in 0..later { not mind.would_trade(ranking[earlier], ranking[later]) }
  }

  claim prefers(ranking, a, b) == mind.would_trade(b, a)
}

pub spec fn Mind.would_trade(self, held: Proposal, rival: Proposal) -> Bool {
  @worth(rival) > @worth(held) or (@worth(rival) == @worth(held) and rival.number() < held.number())
}

// How many members would trade one proposal for another.
pub spec fn defectors(council: Council, held: Proposal, rival: Proposal) -> Int {
  council.count(mind => mind.would_trade(held, rival))
}

// The cause that a member speaks for in public.
pub fn Mind.banner(self) -> Cause {
  Cause.all.min_by(cause => -@for_causes[Int(cause)]) else panic("there are three causes")
}

pub fn rankings_of(council: Council, agenda: Agenda) -> Rankings {
  claim every ranking in result { agenda.is_ranked_by(ranking) }
  claim every seat, mind in council { result[seat] == mind.rank(agenda.available()) }
  claim every a in agenda.order {
    every b in agenda.order { support(result, a, b) == defectors(council, b, a) }
  }

  available = agenda.available()
  rankings = council.map(mind => mind.rank(available))
  prove every a in agenda.order {
    every b in agenda.order { support(rankings, a, b) == defectors(council, b, a) }
  } by {
    each_seat_counts_once(council, rankings, a, b)
  }

  rankings
}

proof fn each_seat_counts_once(minds: [Mind], rankings: [Ranking], a: Proposal, b: Proposal) {
  require rankings.size == minds.size
  require every mind in minds { mind.worth(a) returns _ and mind.worth(b) returns _ }
  require every seat, mind in minds { prefers(rankings[seat], a, b) == mind.would_trade(b, a) }
  claim rankings.count(ranking => prefers(ranking, a, b))
    == minds.count(mind => mind.would_trade(b, a))

  if minds.size > 0 {
    each_seat_counts_once(minds[..minds.size - 1], rankings[..minds.size - 1], a, b)
  }
}

// The council as the Chair knows it, with no secrets but those of the members who were sounded out.
pub fn as_known(council: Council, sounded: [Member]) -> Council {
  claim every mind in result { mind.secret is none or sounded.has(mind.member) }
  claim every seat, mind in council {
    result[seat] == if sounded.has(mind.member) { mind } else { Mind { ..mind, secret: none } }
  }

  council.map(mind => Mind {
    ..mind,
    secret: if sounded.has(mind.member) { mind.secret } else { none },
  })
}

// Whether, whichever proposal you name, five members would rather have one of the others.
pub spec fn can_beat_each(council: Council, proposals: [Proposal]) -> Bool {
  every held in proposals {
    any rival in proposals { defectors(council, held, rival) >= 5 }
  }
}

pub proof fn any_opener_has_a_rival(council: Council, paper: [Proposal], agenda: Agenda) {
  require can_beat_each(council, paper)
  require every proposal: Proposal { agenda.order.has(proposal) == paper.has(proposal) }
  claim if rankings_of(council, agenda) returns rankings {
    any rival in agenda.order { support(rankings, rival, agenda.order[0]) >= 5 }
  }

  if paper.find(agenda.order[0]) is some(at) {
    prove any rival in paper { defectors(council, paper[at], rival) >= 5 }
    prove any rival in agenda.order { defectors(council, agenda.order[0], rival) >= 5 }
  }
}

// Moods are drawn again until no proposal beats all the others, since the order of business would
// then make no difference. It's best if the clerk can see that too, but in some towns the members
// agree in public, and only their secrets divide them.
pub fn council_for(seed: Int, town: Town, coming: Trouble) -> Council {
  claim can_beat_each(result, Agenda(town.docket(coming)).order)
  claim every seat, mind in result { Int(mind.member) == seat }

  var rng = random.stream(seed, 1 + town.seasons.size)
  agenda = Agenda(town.docket(coming))
  for draw in 0..max_draws {
    council = draw_council(edit rng, town, coming)
    if not is_divided(council, agenda) { continue }
    if draw >= choosy_draws or is_divided(as_known(council, []), agenda) { return council }
  }

  panic("in every town that can be reached, about one draw in 150 or more is divided")
}

fn is_divided(council: Council, agenda: Agenda) -> Bool {
  claim result == can_beat_each(council, agenda.order)

  rankings = rankings_of(council, agenda)
  agenda.order.all(
    proposal => agenda.order.any(rival => support(rankings, rival, proposal) >= majority)
  )
}

fn draw_council(edit rng: Rng, town: Town, coming: Trouble) -> Council {
  docket = town.docket(coming)
  Member.all.map(member => {
    var for_causes = [0; 3]
    for cause in Cause.all {
      for_causes[Int(cause)] = leaning(member, cause, town) + mood(edit rng)
    }

    dread = if dreaded_by(coming).has(member) { dread_weight } else { 0 }
    secret = Secret { measure: docket[rng.below(docket.size)], is_fond: rng.chance(0.5) }
    Mind { member, for_causes, for_comfort: 1 + dread + mood(edit rng), secret }
  })
}

fn mood(edit rng: Rng) -> Int { rng.below(3) - 1 }

// How a member feels about a cause, after all that has been built and suffered.
fn leaning(member: Member, cause: Cause, town: Town) -> Int {
  lessons = town.seasons.count(
    season => dreaded_by(season.trouble).has(member) and lesson_of(season) == cause
  )
  member.conviction(cause) + member.temper.momentum * town.progress(cause) + lesson_weight * lessons
}

// The cause that those who dreaded a trouble think better of once it's over.
pub fn lesson_of(season: Season) -> Cause {
  if season.saved_by is none { season.trouble.if_struck } else { season.trouble.if_spared }
}
