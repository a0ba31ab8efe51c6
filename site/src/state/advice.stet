// Hints, from the deepest search that the page makes.
import ../rules/ball { Unit }
import ../rules/position { Position }
import ../search/opponent
import ../search/search { Evaluation }
import ./attention
import ./computer
import ./shown

pub data Hint { asked_at: Position, found: Evaluation, moves: List<Unit> }

var latest: Hint? = none

// A hint is only shown beside the position that it's about.
pub live hint: Hint? = if @latest?.asked_at == shown.now { @latest } else { none }
pub live can_ask = not shown.is_computers_turn and not shown.now.is_complete()

// Puts another game's hint in place of this one's, which it gives back.
pub fn exchange(other: Hint?) -> Hint? {
  ask.stop()
  replace(edit @latest, other)
}

pub action ask() {
  restart if running

  if not @can_ask { return }
  asked_at = shown.now
  attention.mark_stale()
  found = await computer.think(asked_at, opponent.best_effort)
  @latest = Hint { asked_at, moves: found.good_moves(asked_at), found }
  if @hint is some(hint) { attention.suggest(hint.moves[0]) }
}
