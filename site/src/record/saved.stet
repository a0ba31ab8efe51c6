// The game under way as it's stored, and which of two saves is the later.
import json { Json }
import random
import ../rules/ball { Unit }
import ../rules/game { Game }
import ./setup { Setup }

// `stamp` goes up with each move, Undo or new game of a person's, and the computer's move leaves it
// as it is. An older page's save has none, which reads as 0.
pub data Saved { setup: Setup? = none, moves: List<Unit> = [], stamp: Int = 0 }
pub Saved is Json

// No clock comes near this. Only a damaged save could, and it would leave no room for the next.
const stamp_limit = 1 << 62

// A damaged save is cut off at its first forbidden move, so that an answer follows the last good
// one.
pub fn Saved.playable(self) -> Saved {
  Saved { ..self, moves: Game((@setup else Setup {}).allowance, @moves).moves }
}

pub fn Saved.is_before(self, other: Saved) -> Bool {
  @stamp < other.stamp or (@stamp == other.stamp and @moves.size < other.moves.size)
}

// The save for what a person does next. It takes this one's place even if the clock has gone back.
pub fn Saved.followed_by(self, setup: Setup?, moves: [Unit], now_ms: Int) -> Saved {
  claim result.setup == setup and result.moves == moves
  claim @is_before(result)

  Saved { setup, moves: moves.list(), stamp: max(@stamp + 1, now_ms) }
}

// The computer's choice among its good moves. Windows can't wait for each other, so each draws it
// from the save that it's answering, and they all come to the same one.
pub fn Saved.choice(self, good_moves: [Unit]) -> Unit {
  require not good_moves.is_empty()
  claim good_moves.has(result)

  var rng = random.stream(@stamp, @moves.size)
  good_moves[rng.below(good_moves.size)]
}

pub fn Saved.answered(self, move: Unit) -> Saved {
  claim result.setup == @setup and result.moves == @moves + [move]
  claim @is_before(result)

  Saved { ..self, moves: @moves + [move] }
}

// Which save a window goes by, when it has one and comes upon another.
pub fn later(held: Saved, found: Saved) -> Saved {
  claim result == held or result == found
  claim not result.is_before(held)
  claim if held.is_before(found) and found.stamp < stamp_limit { result == found }

  if found.is_before(held) or found.stamp >= stamp_limit { held } else { found }
}

// However late a window's answer comes, it never takes back what the person has done since, whether
// or not they had seen that answer.
pub proof fn a_late_answer_undoes_nothing(
  asked: Saved,
  move: Unit,
  setup: Setup?,
  moves: [Unit],
  now_ms: Int,
) {
  require asked.stamp < stamp_limit

  answer = asked.answered(move)
  unseen = asked.followed_by(setup, moves, now_ms)
  seen = answer.followed_by(setup, moves, now_ms)
  claim later(unseen, answer) == unseen and later(seen, answer) == seen
}
