// Suspicion is kept in a jar on the council's table. Each black stone belongs to an accuser.
import ./members { Member, seats }
import ./minutes { Minutes, sessions }

// With this many stones in the jar, the council has noticed the Chair's methods.
pub const capacity = 7

// How many times a member has been wronged since their first choice last passed, leaving out the
// sessions that ended in a concession.
pub spec fn grudges(history: [Minutes], member: Member) -> Int {
  // So a Chair who was never accused has an empty jar, and can't be removed.
  claim 0 <= result <= history.count(minutes => minutes.has_wronged(member))

  latest = history.last() else return 0
  if latest.rankings[Int(member)].first() == latest.winner { return 0 }
  grudges(history[..history.size - 1], member)
    + Int(latest.has_wronged(member) and latest.concession is none)
}

pub spec fn all_grudges(history: [Minutes]) -> Int {
  Member.all.sum(member => grudges(history, member))
}

pub fn stones_after(history: [Minutes]) -> List<Member> {
  require history.size <= sessions
  claim every member: Member {
    result.count(owner => owner == member) == grudges(history, member)
  }

  claim result.size == all_grudges(history)

  var stones = List<Member>()
  for session, minutes in history {
    invariant stones.size <= seats * session

    // The jar is right for the sessions so far.
    invariant every member: Member {
      stones.count(owner => owner == member) == grudges(history[..session], member)
    }

    pass_the_jar(edit stones, minutes)
  }

  proof each_stone_has_one_owner(stones)
  stones
}

// Those who got their way take their stones out, and each accuser puts one in. If the Chair then
// concedes an order, the accusers take those back.
fn pass_the_jar(edit stones: List<Member>, minutes: Minutes) {
  require stones.size <= seats * sessions
  claim every member: Member {
    stones.count(owner => owner == member)
      == if minutes.first_choice(member) == minutes.winner {
        0
      } else {
        (old stones).count(owner => owner == member)
          + Int(minutes.has_wronged(member) and minutes.concession is none)
      }
  }

  claim stones.size <= (old stones).size + minutes.accusations().size

  forgiving = forgivers(stones, minutes)
  stones.retain(owner => not forgiving.has(owner))
  prove every member: Member {
    stones.count(owner => owner == member)
      == if minutes.first_choice(member) == minutes.winner {
        0
      } else {
        (old stones).count(owner => owner == member)
      }
  }

  if minutes.concession is not none { return }
  spec kept = stones
  accusations = minutes.accusations()
  for at, accusation in accusations {
    invariant stones.size == kept.size + at
    invariant every member: Member {
      stones.count(owner => owner == member)
        == kept.count(owner => owner == member) + accusations[..at].count(it => it.member == member)
    }

    stones.push(accusation.member)
  }
}

proof fn each_stone_has_one_owner(stones: [Member]) {
  claim stones.size == Member.all.sum(member => stones.count(owner => owner == member))

  if stones.size > 0 { each_stone_has_one_owner(stones[..stones.size - 1]) }
}

// A member whose first choice passes takes all of their stones back.
pub fn forgivers(stones: [Member], minutes: Minutes) -> List<Member> {
  claim every member: Member {
    result.has(member)
      == (stones.has(member) and minutes.rankings[Int(member)].first() == minutes.winner)
  }

  Member.all.filter(member => stones.has(member) and minutes.first_choice(member) == minutes.winner)
}
