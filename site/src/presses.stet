// What keeps a stray press from making a move. Each of the four guards has a job of its own.
//
// - The pause ignores the gavel and the offers just after a move of theirs, or a new term. So a
//   double click can't call a vote, skip one or leave a result, which would ask no question.
// - The click count ignores a double click's second half on an offer. Without it, one whose first
//   half fell in the pause would bring up a question. No test covers this guard.
// - A question (questions.stet) comes before anything is given up for good, at any pace.
// - The question's place (chamber.css) keeps its yes away from more presses in the gavel's place.
//
// The stray presses that still get through are among README.md's known limits.
import ./game { Game, Move }
import ./office
import ./questions { ask_about, question_before }

var is_paused = true

pub action pause() {
  restart if running

  @is_paused = true
  await sleep(400ms)
  @is_paused = false
}

pub fn is_first_click(click: PointerEvent) -> Bool { click.click_count < 2 }

// Plays a move from the gavel or an offer in the game that was shown, unless the press came in the
// pause or its question got a no. Returns whether it was meant, even if another tab had moved on.
pub fn play_if_meant(shown: Game, move: Move) -> Bool {
  if @is_paused { return false }
  if question_before(shown, move) is some(question) and not await ask_about(shown, question) {
    return false
  }

  pause()
  office.play_in(shown, move)
  true
}
