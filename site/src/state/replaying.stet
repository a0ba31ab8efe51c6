// Opening a replay, moving through it and leaving it.
import ../record/finished { Finished }
import ../rules/ball { Unit }
import ../shape/solid
import ../shape/space { Pose }
import ./advice { Hint }
import ./attention
import ./camera
import ./shown

// How the person was looking at their own game.
data Bookmark { pose: Pose, selected: Unit?, hint: Hint? }

var bookmark: Bookmark? = none

pub fn open(played: Finished) {
  hint = advice.exchange(none)
  if @bookmark is none {
    @bookmark = Bookmark { pose: camera.pose, selected: attention.selected, hint }
  }

  camera.reset()
  attention.clear()
  go_to(played, played.game.moves.size)
}

pub fn go_to(played: Finished, move: Int) {
  shown.open(played, move)
  last = shown.game.moves.last()
  attention.follow(last)

  // The ball may still be turning to an earlier move, which could carry this one out of sight.
  camera.glide.stop()
  if last is some(unit) { camera.point_out(solid.middle(unit)) }
}

pub fn close() {
  left = @bookmark.take() else return
  shown.close()
  _ = advice.exchange(left.hint)
  camera.reset(to: left.pose)
  attention.clear()
  attention.follow(left.selected)
}
