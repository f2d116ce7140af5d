import ./panorama { Panorama }
import ./town { Town }

view Page() {
  <main><Panorama town={Town {}}/></main>
}
