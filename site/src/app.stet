import widgets/dialog
import widgets/tooltips
import ./farewell { Farewell }
import ./office
import ./chamber { Chamber }
import ./top_bar { TopBar }
import ./welcome { Welcome }

view Page() {
  <div class="dark" id="top">
    if office.current is some(game) { <TopBar game={game}/> }
    match office.current {
      none => <Welcome/>
      some(game) if game.stage is :farewell => <Farewell game={game}/>
      some(game) => <Chamber game={game}/>
    }
    <dialog.ConfirmDialog/>
    <tooltips.Tooltips/>
  </div>
}
