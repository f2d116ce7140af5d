// The page's state: one game, which is saved after every move.
import json { Json }
import storage
import ./game { Game, Move }
import ./measures { Cause }

pub data Saved { game: Game? = none }
pub Saved is Json

live saved = storage.slot("term", Saved {})
pub live current = @saved.value.game

pub fn take_office(aim: Cause) {
  @saved.set(Saved { game: Game(Random.below(1_000_000), aim) })
}

pub fn leave_office() { @saved.set(Saved {}) }

pub fn play(move: Move) {
  @saved.change(it => if edit it.game is some(game) { game.play(move) })
}
