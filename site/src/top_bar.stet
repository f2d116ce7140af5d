import icons { Icon }
import widgets/dialog
import ./game { Game, sessions }
import ./minute_book { MinuteBook }

type Reading = minutes

pub view TopBar(game: Game) {
  var reading: Reading? = none

  <header class="top-bar">
    <h1>"The Chair Has No Vote"</h1>
    <p class="eyebrow session">"Session {game.session()} of {sessions}"</p>
    <div class="books">
      <button class="ghost" on.click={@reading = :minutes}>
        <Icon name={icons.book_open}/>"Minutes"
      </button>
    </div>
  </header>
  match @reading {
    some(:minutes) => <Booklet title="The Minute Book" on.close={@reading = none}>
      <MinuteBook history={game.history}/>
    </Booklet>
    none => {}
  }
}

view Booklet(title: Str, children: view(), on.close) {
  <dialog.Dialog class="booklet" aria-label={title} on.close={on.close()}>
    <div class="cover">
      <h2>{title}</h2>
      <button class="ghost icon" aria-label="Close" on.click={on.close()}>
        <Icon name={icons.x}/>
      </button>
    </div>
    children()
  </dialog.Dialog>
}
