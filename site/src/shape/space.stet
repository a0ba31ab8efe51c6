// Places in two and three dimensions, and the way that the ball is held.

// A place in a picture, from its middle. Its edges are at -1 and 1, and y points down.
pub data Spot { x: F64 = 0.0, y: F64 = 0.0 }
pub Spot is vector

pub fn Spot.length(self) -> F64 { @x.hypot(@y) }
pub fn Spot.with_length(self, length: F64) -> Spot { self * (length / @length()) }

pub data Vector { x: F64 = 0.0, y: F64 = 0.0, z: F64 = 0.0 }
pub Vector is vector

pub fn Vector.dot(self, other: Vector) -> F64 { @x * other.x + @y * other.y + @z * other.z }
pub fn Vector.length(self) -> F64 { @dot(self).sqrt() }
pub fn Vector.direction(self) -> Vector { self / @length() }
pub fn Vector.toward(self, other: Vector, share: F64) -> Vector { self + (other - self) * share }

pub fn Vector.cross(self, other: Vector) -> Vector {
  Vector {
    x: @y * other.z - @z * other.y,
    y: @z * other.x - @x * other.z,
    z: @x * other.y - @y * other.x,
  }
}

// The directions within the ball that now point right, up and at the viewer.
pub data Pose {
  right: Vector = Vector { x: 1.0 },
  up: Vector = Vector { y: 1.0 },
  front: Vector = Vector { z: 1.0 },
}

// A place on the ball as the viewer sees it, with z pointing at them.
pub fn Pose.see(self, place: Vector) -> Vector {
  Vector { x: place.dot(@right), y: place.dot(@up), z: place.dot(@front) }
}

// Rolls the ball so that its near side moves right and down by these angles, in radians.
pub fn Pose.rolled(self, roll: Spot) -> Pose {
  angle = roll.length()

  // An angle that's too large to have a sine, or isn't a number, would spoil every later pose.
  if angle == 0.0 or not angle.sin().is_finite() { return self }
  (rightward, upward) = (roll.x / angle, -roll.y / angle)
  along = @right * rightward + @up * upward
  change = along * (angle.cos() - 1.0) + @front * angle.sin()
  front = (@front * angle.cos() - along * angle.sin()).direction()

  // Working the other two out from the front keeps rounding from skewing the ball over time.
  right = (@up + change * upward).cross(front).direction()
  Pose { right, up: front.cross(right), front }
}

// The shortest roll that brings a place to the front.
pub fn Pose.roll_to(self, place: Vector) -> Spot {
  seen = @see(place)
  offset = Spot { x: -seen.x, y: seen.y }
  angle = offset.length().atan2(seen.z)

  // From straight behind, every way round is as short as any other.
  if offset.length() < 1e-6 { Spot { x: angle } } else { offset.with_length(angle) }
}

pub fn Pose.facing(self, place: Vector) -> Pose { @rolled(@roll_to(place)) }
