// Words about the jar and the standing orders that are both shown and announced.
import ./footing { Footing }
import ./game { Game }
import ./jar
import ./standing_orders { StandingOrder }

pub fn verdict(footing: Footing) -> Text {
  match footing {
    :safe(stones) => "The jar holds {stones} of {jar.capacity}."
    :savable => "The jar is full. Only a concession can save the Chair."
    :lost => "The jar is full."
  }
}

pub fn conceded(order: StandingOrder) -> Text { "You conceded {order.title}." }

// What an order costs, if it was conceded in the game's current session.
pub fn cost_of(order: StandingOrder, game: Game) -> Text {
  "From session {game.session() + 1}, {order.cost}."
}
