import ./farewell { Farewell }
import ./office
import ./chamber { Chamber }
import ./welcome { Welcome }

view Page() {
  <div class="dark" id="top">
    match office.current {
      none => <Welcome/>
      some(game) if game.stage is :farewell => <Farewell game={game}/>
      some(game) => <Chamber game={game}/>
    }
  </div>
}
