// Where an accused Chair can trade a power for the stones that were just dropped.
import ./concessions { max_concessions, orders_after }
import ./footing { footing_in }
import ./game { Game }
import ./jar
import ./notices
import ./presses { is_first_click }
import ./standing_orders { StandingOrder }

pub view Offers(game: Game, on.concede: StandingOrder) {
  live offers = game.offers()
  live conceded = game.latest().concession
  live left = max_concessions - orders_after(game.history).size

  if @conceded is none and @offers.is_empty() { return }

  // This outlasts its buttons, so that the keyboard's focus has somewhere to go.
  <section class="panel offers" aria-label="Standing orders" tabindex="-1">
    <p class="terms">
      if @conceded is some(order) {
        <b>{notices.conceded(order)}</b>
        " {notices.cost_of(order, game)}"
      } else {
        <b>"Concede a standing order to have those stones withdrawn."</b>
        if footing_in(game) is :savable {
          " If you don’t, you’ll be removed."
        } else {
          " Or carry on without."
        }
        " {@left.with_noun("concession", "concessions")} left."
      }
    </p>
    <div class="choices">
      for order in @offers {
        <button
          class="plain offer"
          aria-label="Concede {order.title}"
          aria-describedby="cost-{order.name} jar-{order.name}"
          on.click={if is_first_click(event) { on.concede(order) }}
        >
          <strong>{order.title}</strong>
          " "
          <span id="cost-{order.name}">"From now on, {order.cost}."</span>
          " "
          <small id="jar-{order.name}">
            "The jar would hold {stones_left(game, order)} of {jar.capacity}."
          </small>
        </button>
      }
    </div>
  </section>
}

fn stones_left(take game: Game, order: StandingOrder) -> Int {
  game.play(:concede(order))
  jar.stones_after(game.history).size
}
