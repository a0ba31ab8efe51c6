// The ball that people turn and play on, and the map that shows all of it.
import extra/gestures
import ../paint/scene { Scene }
import ../shape/flat
import ../shape/solid
import ../shape/space { Spot }
import ../state/attention
import ../state/camera
import ../state/flying
import ../state/shown
import ./picture { Picture }

live can_play = attention.inspected is some(unit) and shown.can_play(unit)
live is_clickable = @can_play and attention.hovered is not none

live marked = Scene {
  position: shown.now,
  papers: shown.papers,
  outlined: if attention.inspected is some(unit) { [unit] } else { [] },
  preview: if @can_play { attention.inspected } else { none },
  last_move: shown.game.moves.last(),
}

// The second half of a double click isn't a move: the first may have closed whatever lay over the
// picture. Only `mousedown` counts clicks, and it follows `pointerdown`.
var is_second_click = false

fn spot_of(event: PointerEvent) -> Spot {
  Spot { x: 2.0 * event.x / event.width - 1.0, y: 2.0 * event.y / event.height - 1.0 }
}

// The roll that keeps the near side of the ball under a pointer that moves this far.
fn roll_for(x: F64, y: F64, event: PointerEvent) -> Spot {
  Spot { x, y } * (2.0 / event.width / solid.scale)
}

fn press_key(event: KeyEvent) {
  if event.alt or event.ctrl or event.meta { return }
  match event.key {
    "ArrowLeft" => attention.step(:left)
    "ArrowRight" => attention.step(:right)
    "ArrowUp" => attention.step(:up)
    "ArrowDown" => attention.step(:down)
    "Enter" | " " => if not event.repeat { attention.play_inspected() }
    else => return
  }

  event.prevent_default()
}

pub view Ball() {
  var pointers = gestures.Pointers()
  var flick = gestures.Flick()

  fn press(event: PointerEvent) {
    if event.button != 0 { return }
    @is_second_click = false
    @pointers.press(event)
    @flick = gestures.Flick()
    camera.hold()
  }

  fn move(event: PointerEvent) {
    if @pointers.count() == 0 and not event.touch { attention.hover(:over_ball(spot_of(event))) }
    motion = @pointers.move(event) else return
    attention.hover(:away)
    @flick.add(motion, event.time_stamp)
    camera.roll(roll_for(motion.dx, motion.dy, event))
  }

  fn lift(event: PointerEvent) {
    camera.let_go()
    if @pointers.lift(event) {
      if @is_second_click { return }
      attention.tap(solid.unit_at(camera.pose, spot_of(event)) else return, event.touch)
    } else if @flick.speed(event.time_stamp) is some((x, y)) {
      camera.coast(roll_for(x, y, event))
    }
  }

  <Picture
    id="ball"
    class="floating"
    scene={Scene { ..@marked, pose: camera.pose, flight: flying.flight }}
    pixels={1400}
    class.clickable={@is_clickable}
    tabindex="0"
    aria-label="The ball. The arrow keys go from unit to unit{if shown.is_replay { "" } else { ", and Enter plays" }}."
    on.keydown={press_key(event)}
    on.pointerleave={attention.hover(:away)}
    on.pointerdown={press(event)}
    on.mousedown={@is_second_click = event.click_count > 1}
    on.pointermove={move(event)}
    on.pointerup={lift(event)}
    on.pointercancel={
      @pointers.cancel(event)
      camera.let_go()
    }
  />
}

pub view FlatMap() {
  var pointers = gestures.Pointers()

  fn press(event: PointerEvent) {
    if event.button != 0 { return }
    @is_second_click = false
    @pointers.press(event)
  }

  fn lift(event: PointerEvent) {
    if not @pointers.lift(event) or @is_second_click { return }
    unit = flat.unit_at(spot_of(event)) else return
    camera.face(solid.middle(unit))
    attention.tap(unit, event.touch)
  }

  <Picture
    id="map"
    scene={@marked}
    form={:flat}
    pixels={760}
    aria-label="A flat map of all thirty units"
    class.clickable={@is_clickable}
    on.pointerdown={press(event)}
    on.mousedown={@is_second_click = event.click_count > 1}
    on.pointermove={
      _ = @pointers.move(event)
      if not event.touch { attention.hover(:over_map(spot_of(event))) }
    }
    on.pointerleave={attention.hover(:away)}
    on.pointerup={lift(event)}
    on.pointercancel={@pointers.cancel(event)}
  />
}
