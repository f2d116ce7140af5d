import icons { Icon }
import widgets/dialog
import ./game { Game }
import ./handbook { Handbook }
import ./minute_book { MinuteBook }
import ./minutes { sessions }
import ./office
import ./questions { ask_about }

type Reading = handbook | minutes

action resign(game: Game) {
  skip if running

  if await ask_about(game, :resign) { office.leave_office(game) }
}

pub fn scroll_to_top_bar() { Window.scroll_to("top") }

pub view TopBar(game: Game) {
  var reading: Reading? = none

  <header class="top-bar" id="top">
    <h1>"The Chair Has No Vote"</h1>
    <p class="eyebrow session">"Session {game.session()} of {sessions}"</p>
    <div class="books">
      <button class="ghost" on.click={@reading = :handbook}>
        <Icon name={icons.info}/>"How to play"
      </button>
      <button class="ghost" on.click={@reading = :minutes}>
        <Icon name={icons.book_open}/>"Minutes"
      </button>
      if game.stage is not :farewell {
        <button class="ghost" on.click={resign(game)}>
          <Icon name={icons.door_open}/>"Resign"
        </button>
      }
    </div>
  </header>
  match @reading {
    some(:minutes) => <Booklet title="The Minute Book" on.close={@reading = none}>
      <MinuteBook history={game.history}/>
    </Booklet>
    some(:handbook) => <Booklet title="The Chair’s Handbook" on.close={@reading = none}>
      <Handbook/>
    </Booklet>
    none => {}
  }
}

view Booklet(title: Str, children: view(), on.close) {
  <dialog.Dialog class="booklet" aria-label={title} on.close={on.close()}>
    <div class="cover">
      <h2>{title}</h2>
      <button class="ghost icon" aria-label="Close" on.click={on.close()}>
        <Icon name={icons.x}/>
      </button>
    </div>
    children()
  </dialog.Dialog>
}
