import ./office
import ./chamber { Chamber }
import ./welcome { Welcome }

view Page() {
  <div class="dark" id="top">
    match office.current {
      none => <Welcome/>
      some(game) => <Chamber game={game}/>
    }
  </div>
}
