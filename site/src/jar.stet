// Suspicion is kept in a jar on the council's table. Each black stone belongs to an accuser.
import ./members { Member }
import ./minutes { Minutes }

// With this many stones in the jar, the council has noticed the Chair's methods.
pub const capacity = 7

pub fn stones_after(history: [Minutes]) -> List<Member> {
  // A Chair who has never been accused is under no suspicion.
  claim if every minutes in history { minutes.accusations().is_empty() } { result.is_empty() }

  var stones = List<Member>()
  for minutes in history {
    forgiving = forgivers(stones, minutes)
    stones.retain(owner => not forgiving.has(owner))
    for accusation in minutes.accusations() { stones.push(accusation.member) }
  }

  stones
}

// A member whose first choice passes takes all of their stones back.
pub fn forgivers(stones: [Member], minutes: Minutes) -> List<Member> {
  Member.all.filter(member => stones.has(member) and minutes.first_choice(member) == minutes.winner)
}
