// Which way the ball is turned.
import math
import ../shape/space { Pose, Spot, Vector }

pub const opening_pose = Pose {}.rolled(Spot { x: -0.12, y: -0.14 })

pub var pose = opening_pose
pub var is_held = false

// A hand on the ball overrules whatever it was doing.
pub fn hold() {
  glide.stop()
  @is_held = true
}

pub fn let_go() { @is_held = false }

pub fn roll(by: Spot) {
  glide.stop()
  @pose = @pose.rolled(by)
}

pub fn reset(to: Pose = opening_pose) {
  glide.stop()
  (@pose, @is_held) = (to, false)
}

pub fn face(place: Vector) { glide(@pose.roll_to(place)) }

// Brings a place into view, unless it's easy to see already or someone is holding the ball.
pub fn point_out(place: Vector) {
  if not @is_held and @pose.see(place).z < 0.6 { face(place) }
}

pub fn turn_over() { glide(Spot { x: math.pi }) }

pub fn prefers_stillness() -> Bool { Window.matches_media("(prefers-reduced-motion: reduce)") }

const glide_ms = 550.0

// Rolls the ball quickly at first, and slows it to a stop.
pub action glide(by: Spot) {
  restart if running

  from = @pose
  start = await Window.next_frame()
  var left = 1.0
  while left > 0.0 {
    now = await Window.next_frame()
    left = if prefers_stillness() { 0.0 } else { max(1.0 - (now - start) / glide_ms, 0.0) }
    @pose = from.rolled(by * (1.0 - left.powi(3)))
  }
}

// Lets the ball run on from a speed in radians a millisecond.
pub fn coast(speed: Spot) {
  if not prefers_stillness() { glide(speed * (glide_ms / 3.0)) }
}
