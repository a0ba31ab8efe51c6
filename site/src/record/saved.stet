// The game under way as it's stored, and which of two saves is the later.
import json { Json }
import ../rules/ball { Unit }
import ./setup { Setup }

// An older page's save has no stamp, which reads as 0.
pub data Saved { setup: Setup? = none, moves: List<Unit> = [], stamp: Int = 0 }
pub Saved is Json

// No clock comes near this. Only a damaged save could, and it would leave no room for the next.
const stamp_limit = 1 << 62

pub fn Saved.is_before(self, other: Saved) -> Bool { @stamp < other.stamp }

// The save that takes this one's place, even if the clock has been put back.
pub fn Saved.followed_by(self, setup: Setup?, moves: [Unit], now_ms: Int) -> Saved {
  claim result.setup == setup and result.moves == moves
  claim @is_before(result)

  Saved { setup, moves: moves.list(), stamp: max(@stamp + 1, now_ms) }
}

// Which save a window goes by, when it has one and comes upon another.
pub fn later(held: Saved, found: Saved) -> Saved {
  claim result == held or result == found
  claim not result.is_before(held)
  claim if held.is_before(found) and found.stamp < stamp_limit { result == found }

  if found.is_before(held) or found.stamp >= stamp_limit { held } else { found }
}
