import ./office
import ./panorama { Panorama }
import ./welcome { Welcome }

view Page() {
  <div class="dark">
    match office.current {
      none => <Welcome/>
      some(game) => <main><Panorama town={game.town()}/><h1>{game.aim.aim}</h1></main>
    }
  </div>
}
