import widgets/dialog
import widgets/tooltips
import ./concessions { has_conceded }
import ./farewell { Farewell }
import ./game { Game }
import ./office
import ./chamber { Chamber }
import ./standing_orders { StandingOrder }
import ./top_bar { TopBar }
import ./welcome { Welcome }

// Whichever control does it, no order is conceded and no term that a concession could save is given
// up, unless the player has said yes.
claim before office.replace_game(shown, next) {
  if shown is some(earlier) and next is some(later) and has_given_up(earlier, later) {
    dialog.confirm returned true
  }
}

claim never uses Storage.set except [office.replace_game]

spec fn has_given_up(earlier: Game, later: Game) -> Bool {
  (later.stage is :farewell and any order: StandingOrder { earlier.is_offering(order) })
    or any order: StandingOrder {
      has_conceded(later.history, order) and not has_conceded(earlier.history, order)
    }
}

view Page() {
  <div class="dark" id="top">
    if office.current is some(game) { <TopBar game={game}/> }
    match office.current {
      none => <Welcome/>
      some(game) if game.stage is :farewell => <Farewell game={game}/>
      some(game) => <Chamber game={game}/>
    }
    <dialog.ConfirmDialog/>
    <tooltips.Tooltips/>
  </div>
}
