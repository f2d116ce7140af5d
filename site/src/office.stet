// The page's state: one game, which is saved after every move.
import json { Json }
import storage
import ./game { Game, Move }
import ./measures { Cause }

pub data Saved { game: Game? = none }
pub Saved is Json

live saved = storage.slot("term", Saved {})
pub live current = @saved.value.game

pub fn take_office(aim: Cause) { _ = replace_game(none, Game(Random.below(1_000_000), aim)) }

pub fn leave_office(game: Game) { _ = replace_game(game, none) }

// Returns false if this tab had fallen behind, so that the move was dropped.
pub fn play(move: Move) -> ignorable Bool {
  shown = copy @current else return false
  play_in(shown, move)
}

// The same, for a move that was chosen in a game that may since have changed.
pub fn play_in(shown: Game, move: Move) -> ignorable Bool {
  var next = copy shown
  next.play(move)
  replace_game(shown, next)
}

// Another tab may have saved something else while this one was asleep, or was asking a question.
// That's then kept, and this tab catches up with it.
fn replace_game(shown: read Game?, next: Game?) -> Bool {
  @saved.change(it => {
    if it.game != shown { return false }
    it.game = copy next
    true
  })
}
