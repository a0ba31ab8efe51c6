// The ball that people turn and play on, and the map that shows all of it.
import extra/gestures
import ../paint/scene { Scene }
import ../shape/flat
import ../shape/solid
import ../shape/space { Spot }
import ../state/camera
import ../state/session
import ./picture { Picture }

live shown = Scene { position: session.now, papers: session.papers }

fn spot_of(event: PointerEvent) -> Spot {
  Spot { x: 2.0 * event.x / event.width - 1.0, y: 2.0 * event.y / event.height - 1.0 }
}

// The roll that keeps the near side of the ball under a pointer that moves this far.
fn roll_for(x: F64, y: F64, event: PointerEvent) -> Spot {
  Spot { x, y } * (2.0 / event.width / solid.scale)
}

pub view Ball() {
  var pointers = gestures.Pointers()
  var flick = gestures.Flick()

  fn press(event: PointerEvent) {
    if event.button != 0 { return }
    @pointers.press(event)
    @flick = gestures.Flick()
    camera.hold()
  }

  fn move(event: PointerEvent) {
    motion = @pointers.move(event) else return
    @flick.add(motion, event.time_stamp)
    camera.roll(roll_for(motion.dx, motion.dy, event))
  }

  fn lift(event: PointerEvent) {
    if @pointers.lift(event) {
      session.play(solid.unit_at(camera.pose, spot_of(event)) else return)
    } else if @flick.speed(event.time_stamp) is some((x, y)) {
      camera.coast(roll_for(x, y, event))
    }
  }

  <Picture
    id="ball"
    scene={Scene { ..@shown, pose: camera.pose }}
    pixels={1400}
    aria-label="The ball"
    on.pointerdown={press(event)}
    on.pointermove={move(event)}
    on.pointerup={lift(event)}
    on.pointercancel={@pointers.cancel(event)}
  />
}

pub view FlatMap() {
  fn choose(event: PointerEvent) {
    unit = flat.unit_at(spot_of(event)) else return
    camera.face(solid.middle(unit))
    session.play(unit)
  }

  <Picture
    id="map"
    scene={@shown}
    form={:flat}
    pixels={760}
    aria-label="A flat map of all thirty units"
    on.click={choose(event)}
  />
}
