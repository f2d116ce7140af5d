// What the player is asked before giving something up for good.
import widgets/dialog
import ./footing { footing_in }
import ./game { Game, Move }

// Returns whether the player said yes to a sacrifice in this game.
pub fn ask_about(game: Game, move: Move) -> Bool {
  claim if result { dialog.confirm returned true }

  if move is :concede(order) {
    return await dialog.confirm(
      "Concede {order.title}?",
      detail: "From session {game.session() + 1} until your term ends, {order.cost}. This can’t be taken back.",
      accept: "Concede it",
      decline: "Go back",
      is_destructive: true,
    )
  }

  await dialog.confirm(
    "Face the council?",
    detail: "The jar is full, so the Chair will be removed. A concession could still save the term.",
    accept: "Accept removal",
    decline: "Go back",
    is_destructive: true,
  )
}

// Whether a move would give up a power, or a term that a concession could save.
pub fn is_sacrifice(game: Game, move: Move) -> Bool {
  match move {
    :concede(order) => game.offers().has(order)
    :proceed => footing_in(game) is :savable
    :arrange(_) | :repeat | :sound_out(_) => false
  }
}
