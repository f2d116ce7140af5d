// What the player is asked before giving something up for good.
import widgets/dialog
import ./footing { footing_in }
import ./game { Game, Move }
import ./standing_orders { StandingOrder }

pub type Question = concede(StandingOrder) | face_removal | resign

// A move needs a question if it would give up a power, or a term that a concession could save.
pub fn question_before(game: Game, move: Move) -> Question? {
  match move {
    :concede(order) if game.offers().has(order) => :concede(order)
    :proceed if footing_in(game) is :savable => :face_removal
    :concede(_) | :proceed | :arrange(_) | :repeat | :sound_out(_) => none
  }
}

// Returns whether the player said yes to this question, about this game. A destructive question
// starts with the focus on its no, so another press of Enter declines.
pub fn ask_about(game: Game, question: Question) -> Bool {
  claim if result { dialog.confirm returned true }

  match question {
    :concede(order) => await dialog.confirm(
      "Concede {order.title}?",
      detail: "From session {game.session() + 1} until your term ends, {order.cost}. This can’t be taken back.",
      accept: "Concede it",
      decline: "Go back",
      is_destructive: true,
    )
    :face_removal => await dialog.confirm(
      "Face the council?",
      detail: "The jar is full, so the Chair will be removed. A concession could still save the term.",
      accept: "Accept removal",
      decline: "Go back",
      is_destructive: true,
    )
    :resign => await dialog.confirm(
      "Resign the chair?",
      detail: "This town and its minutes will be lost.",
      accept: "Hand in the gavel",
      decline: "Stay on",
      is_destructive: true,
    )
  }
}
