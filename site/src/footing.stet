// Where the Chair stands with the council: whether the jar is full, and whether a concession could
// still help. The clerk, the Echo, the offers, the announcer and the gavel all ask here.
import ./concessions { offers_after }
import ./game { Game }
import ./jar
import ./minutes { Minutes, sessions }
import ./standing_orders { StandingOrder }

// With a full jar, the Chair is `savable` while a concession is on offer, and otherwise `lost`.
pub type Footing = safe(stones: Size) | savable | lost

pub fn footing_in(game: Game) -> Footing {
  spec held = jar.all_grudges(game.history)
  claim match result {
    :safe(stones) => held < 7 and stones == held
    :savable => held >= 7 and any order: StandingOrder { game.is_offering(order) }
    :lost => held >= 7 and every order: StandingOrder { not game.is_offering(order) }
  }

  footing = footing_after(game.history)

  // The offers are gone once the Chair has moved on.
  if footing is :savable and game.stage is :farewell { :lost } else { footing }
}

// The footing at the result of the last of these sessions, which may be the clerk's forecast.
pub fn footing_after(history: [Minutes]) -> Footing {
  require history.size <= sessions

  stones = jar.stones_after(history).size
  if stones < jar.capacity { return :safe(stones) }
  last = history.size - 1
  if offers_after(history[..last], history[last]).is_empty() { :lost } else { :savable }
}
