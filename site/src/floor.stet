// A vote as it happens, with the members crossing the floor, and the clerk's record of it.
import ./labels { Label }
import ./measures { Proposal }
import ./members { Member }
import ./portrait { Portrait }
import ./prose { names_of }
import ./voting { Division, Side }

// It scrolls no further than it has to, and floor.css leaves room for the gavel.
pub fn scroll_to_tally() { Window.scroll_into_view("tally") }

pub view Floor(division: Division) {
  <div class="floor" aria-hidden="true">
    for member in Member.all {
      has_won = division.vote_of(member) == division.winning_side()
      <div class="voter" class.won={has_won} style.left="{standing_place(division, member) * 10}%">
        <Portrait member={member} expression={if has_won { :pleased } else { :calm }}/>
        {member.title}
      </div>
    }
  </div>
  <div class="lobbies" id="tally" key={division.challenger.number()}>
    for side in Side.all {
      <div class="panel lobby" class.won={side == division.winning_side()}>
        <strong>{division.tally(side)}</strong>
        <Label proposal={division.proposal(side)}/>
      </div>
    }
  </div>
}

// The floor has ten places. The holder's voters take those on the left, and leave one as an aisle.
fn standing_place(division: Division, member: Member) -> Int {
  side = division.vote_of(member)
  ahead = division.voters(side).count(other => Int(other) < Int(member))
  if side is :holder { ahead } else { division.tally(:holder) + 1 + ahead }
}

// `expected` has the clerk's forecasts, if any, and `waiting` the proposals yet to be called.
pub view Proceedings(taken: [Division], expected: [Division], waiting: [Proposal]) {
  <h2>"The Council Divides"</h2>
  <ol class="proceedings">
    for i, division in taken key i {
      <li>
        for side in Side.all {
          <p class="count" class.lost={side != division.winning_side()}>
            <b>{division.tally(side)}</b> " "
            <Label proposal={division.proposal(side)}/> " "
            <small>{names_of(division.voters(side))}</small>
          </p>
        }
        if is_upset(division, expected.get(i)) {
          <p class="alarm upset">"An upset! The clerk drops his pen."</p>
        }
      </li>
    }
  </ol>
  if not waiting.is_empty() {
    <h3 class="eyebrow">"Still to be called"</h3>
    for proposal in waiting key proposal.number() {
      <p class="waiting"><Label proposal={proposal}/></p>
    }
  }
}

// Whether the clerk forecast this very vote, and got it wrong.
pub fn is_upset(division: Division, forecast: read Division?) -> Bool {
  forecast is some(guess)
    and guess.holder == division.holder
    and guess.winner() != division.winner()
}
