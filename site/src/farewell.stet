// The last screen: the town as it was left, and what the council has to say.
import ./game { Ending, Game }
import ./members { Member }
import ./office
import ./panorama { Panorama }
import ./portrait { Portrait }
import ./speech

pub view Farewell(game: Game) {
  live is_thanked = game.ending() == Ending.thanked
  live legacy = speech.legacy_of(game)

  <main class="tableau">
    <Panorama town={game.town()}/>
    <div class="farewell">
      <div class="legacy">
        <p class="eyebrow">
          if @is_thanked { "You retire with honor" } else { "They noticed" }
        </p>
        <h2>{@legacy.title}</h2>
        <p class="aside">{@legacy.aside}</p>
        <div class="faces" aria-hidden="true">
          for member in Member.all {
            <Portrait member={member} expression={if @is_thanked { :pleased } else { :angry }}/>
          }
        </div>
        <button class="primary" on.click={office.leave_office(game)}>
          "Chair another council"
        </button>
      </div>
      <article class="speech light">
        <h3>
          if @is_thanked { "On the Retirement of Our Chair" } else { "On the Removal of the Chair" }
        </h3>
        for paragraph in speech.paragraphs(game) { <p>{paragraph}</p> }
      </article>
    </div>
  </main>
}
