// Which unit the person is looking at.
import ../rules/ball { Unit }
import ../shape/flat
import ../shape/solid { Arrow }
import ../shape/space { Spot }
import ./camera
import ./shown

pub type Pointer = away | over_ball(Spot) | over_map(Spot)

var pointer = Pointer.away
pub var selected: Unit? = none

// Whether the selection was made after the latest move, change of screen and request for a hint.
var is_fresh = false

task follow_moves {
  restart on shown.game

  mark_stale()
}

// This follows the pose, so it stays right when the ball turns under a pointer that's at rest.
pub live hovered: Unit? = match @pointer {
  :away => none
  :over_ball(spot) => solid.unit_at(camera.pose, spot)
  :over_map(spot) => flat.unit_at(spot)
}

pub live inspected = if @hovered is none { @selected } else { @hovered }

pub fn clear() { (@pointer, @selected) = (:away, none) }

pub fn hover(place: Pointer) { @pointer = place }

fn select(unit: Unit) { (@selected, @is_fresh) = (unit, true) }

// Goes to a unit that the person didn't choose just now.
pub fn follow(unit: Unit?) { (@selected, @is_fresh) = (unit, false) }

pub fn mark_stale() { @is_fresh = false }

// A finger can't hover, so its first tap of a turn only inspects a unit.
pub fn tap(unit: Unit, is_finger: Bool) {
  if not is_finger or (@is_fresh and @selected == unit) { shown.play(unit) }
  select(unit)
}

pub fn bring_round(unit: Unit) {
  @pointer = :away
  select(unit)
  camera.face(solid.middle(unit))
}

// A hint takes a moment, and by then the person may be about to play something else.
pub fn suggest(unit: Unit) {
  if not @is_fresh and not camera.is_held { bring_round(unit) }
}

pub fn step(arrow: Arrow) {
  from = @selected else solid.unit_toward(camera.pose.front)
  bring_round(solid.unit_beside(camera.pose, from, arrow))
}

pub fn play_inspected() { shown.play(@inspected else return) }
