// The screen on which a session is planned, voted and lived with.
import ./bench { Bench }
import ./opinions { as_known }
import ./game { Game, forecast }
import ./office
import ./order_paper { OrderPaper }
import ./panorama { Panorama }

pub view Chamber(game: Game) {
  live town = game.town()
  live council = game.council()
  live expected = forecast(@council, game.sounded, game.agenda)

  <main class="chamber">
    <div class="scene">
      <Panorama town={@town} planned={@expected.winner.measures()}/>
      <Bench game={game} known={as_known(@council, game.sounded)} expected={@expected}/>
    </div>
    <section class="paper light" aria-label="The Chair’s papers" tabindex="-1">
      <OrderPaper expected={@expected} sounded={game.sounded}/>
    </section>
  </main>
}
