// The computer's side of the table.
import worker
import ../rules/position { Position }
import ../search/opponent
import ../search/search { Effort, Evaluation }
import ../shape/solid
import ./camera
import ./session

pub fn think(start: Position, effort: Effort) -> Evaluation {
  // If no worker can be loaded, a short freeze is better than a game that stalls.
  await worker.run(() => search.evaluate(start, effort)) else search.evaluate(start, effort)
}

// It pauses so that the person can see their own move land, and then where the answer goes.
pub fn take_turn() {
  claim never uses Random

  effort = opponent.effort_of(session.setup.opponent) else return
  start = session.now
  await sleep(600ms)
  good_moves = (await think(start, effort)).good_moves(start)
  move = session.choose_for_computer(good_moves)
  camera.point_out(solid.middle(move))
  await sleep(500ms)
  session.play_for_computer(move)
}
