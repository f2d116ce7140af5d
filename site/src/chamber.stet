// The screen on which a session is planned, voted and lived with.
import icons { Icon }
import ./aftermath { Gazette, Reactions }
import ./announcer { Announcer }
import ./bench { Bench }
import ./floor { Floor, Proceedings, scroll_to_tally }
import ./game { Game, Move, forecast }
import ./gauges { Briefing, Gauges }
import ./offers { Offers }
import ./office
import ./opinions { as_known }
import ./order_paper { OrderPaper }
import ./panorama { Panorama }
import ./presses
import ./top_bar { scroll_to_top_bar }

pub view Chamber(game: Game) {
  live town = game.town()
  live known = as_known(game.council(), game.sounded)
  live expected = forecast(@known, game.sounded, game.agenda)
  live outcome = game.history.get(game.session() - 1) else game.outcome()
  live has_forecast = not game.is_bound_by(:neutral_clerk)
  live guesses = if @has_forecast { @expected.divisions } else { [] }

  // The gavel may have come up where an aim was just clicked.
  task settle { presses.pause() }

  action commit_to(move: Move) {
    skip if running

    was_meant = await presses.play_if_meant(copy game, move)
    if was_meant and move is :proceed { scroll_to_new_stage() }
  }

  <main class="chamber">
    <Announcer game={game} divisions={@outcome.divisions} expected={@guesses}/>
    <div class="scene">
      <Panorama
        town={@town}
        planned={
          if game.stage is :planning and @has_forecast { @expected.winner.measures() } else { [] }
        }
        fresh={if game.stage is :aftermath { @outcome.winner.measures() } else { [] }}
      />
      <Gauges game={game} town={@town}/>
      match game.stage {
        :planning => {
          <Briefing game={game} town={@town}/>
          <Bench game={game} known={@known} expected={@expected}/>
        }
        :voting(shown) => <Floor division={@outcome.divisions[shown - 1]}/>
        :aftermath | :farewell => {
          <Reactions minutes={@outcome}/>
          <Offers game={game} on.concede={commit_to(:concede(value))}/>
        }
      }
    </div>
    <section class="paper light" aria-label="The Chair’s papers" tabindex="-1">
      match game.stage {
        :planning => <OrderPaper
          game={game}
          expected={if @has_forecast { @expected } else { none }}
        />
        :voting(shown) => <Proceedings
          taken={@outcome.divisions[..shown]}
          expected={@guesses}
          waiting={game.agenda.order[shown + 1..]}
        />
        :aftermath | :farewell => <Gazette game={game}/>
      }
      // One button moves every stage along, so it keeps the keyboard's focus.
      <button class="gavel" class.pinned={game.stage is :voting(_)} on.click={commit_to(:proceed)}>
        <Icon name={icons.gavel}/>{next_step(game)}
      </button>
    </section>
  </main>
}

// Each stage begins at the top of the page, but in a short window a vote's tally is below that.
fn scroll_to_new_stage() {
  scroll_to_top_bar()
  if office.current?.stage is some(:voting(_)) { scroll_to_tally() }
}

fn next_step(game: Game) -> Text {
  match game.stage {
    :planning => "Call the vote"
    :voting(shown) if shown + 1 < game.agenda.order.size => "Next vote"
    :voting(_) => "Declare the result"
    :aftermath if game.ending() is none => "Open session {game.session() + 1}"
    :aftermath | :farewell => "Face the council"
  }
}
