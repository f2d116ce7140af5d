import widgets/dialog
import widgets/tooltips
import ./concessions { has_conceded }
import ./farewell { Farewell }
import ./office
import ./chamber { Chamber }
import ./questions { Question }
import ./standing_orders { StandingOrder }
import ./tap_tips { TapTip, show_tip }
import ./top_bar { TopBar }
import ./welcome { Welcome }

// Whichever control does it, an order is only conceded once the player has said yes to conceding
// that very order, in that very game.
claim before office.replace_game(shown, next) {
  every order: StandingOrder {
    if shown is some(earlier)
        and next is some(later)
        and has_conceded(later.history, order)
        and not has_conceded(earlier.history, order) {
      questions.ask_about(earlier, Question.concede(order)) returned true
    }
  }
}

// So it is with facing the council while an order is on offer.
claim before office.replace_game(shown, next) {
  if shown is some(earlier)
      and next is some(later)
      and later.stage is :farewell
      and (any order: StandingOrder { earlier.is_offering(order) }) {
    questions.ask_about(earlier, Question.face_removal) returned true
  }
}

// There's no other way to change the saved game.
claim never uses Storage.set except [office.replace_game]

view Page() {
  <div class="dark" on.pointerup={show_tip(event)}>
    if office.current is some(game) { <TopBar game={game}/> }
    match office.current {
      none => <Welcome/>
      some(game) if game.stage is :farewell => <Farewell game={game}/>
      some(game) => <Chamber game={game}/>
    }
    <dialog.ConfirmDialog/>
    <tooltips.Tooltips/>
    <TapTip/>
  </div>
}
