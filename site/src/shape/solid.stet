// Where each piece of paper lies. What shows of a unit is a diamond, folded along the diagonal that
// joins its two points. So it has two facets, and each is one side of a three-sided peak.
import math { pi }
import ../rules/ball { Point, Unit }
import ./space { Pose, Spot, Vector }

part reach_proof

// Every point is at a distance of 1 from the middle of the ball.
pub const places: List<Vector> = ball.points.map(place_of)

// The neighbor `holder` tucks its flap into this facet, over the ridge from `foot` to `peak`.
pub data Facet { unit: Unit, holder: Unit, foot: Vector, toe: Vector, peak: Vector }

pub const facets: List<Facet> = ball.ends.flat_map(((a, b)) => [facet_from(a, b), facet_from(b, a)])

// Real peaks are 0.43 high. These are pressed down a little, so that they hide less of the board.
const peak_height = 0.35

// How large the ball is in its picture, and how large a point's badge is.
pub const scale = 0.82
pub const badge_radius = 0.052

fn place_of(point: Point) -> Vector {
  match point {
    0 => Vector { z: 1.0 }
    1..=5 => ring_place(2 * (point - 1), 0.5)
    6..=10 => ring_place(2 * (point - 6) + 1, -0.5)
    else => Vector { z: -1.0 }
  }
}

fn ring_place(tenths_around: Int, z: F64) -> Vector {
  angle = F64(tenths_around) * pi / 5.0
  Vector { x: -angle.sin(), y: angle.cos(), z }.direction()
}

fn facet_from(a: Point, b: Point) -> Facet {
  c = ball.next_around(a, b)
  (foot, toe) = (places[a], places[b])
  base = (foot + toe + places[c]) / 3.0
  Facet {
    unit: ball.between(a, b),
    holder: ball.between(a, c),
    foot,
    toe,
    peak: base + base.direction() * peak_height,
  }
}

// The direction of a unit from the middle of the ball.
pub fn middle(unit: Unit) -> Vector {
  (a, b) = ball.ends[unit]
  (places[a] + places[b]).direction()
}

// The unit that lies in a direction from the middle of the ball.
pub fn unit_toward(direction: Vector) -> Unit {
  ball.units.max_by(unit => middle(unit).dot(direction)) else panic("a ball has units")
}

// These go counterclockwise on the screen.
pub type Arrow = right | up | left | down

const touching: List<List<Unit>> =
  ball.units.map(unit => ball.units.filter(other => ball.touches(unit, other)))

// The four arrows are dealt out to the four units that touch this one, in the way that fits best.
// Taking the nearest unit in each direction would sometimes leave a neighbor with no arrow.
fn deal_arrows(pose: Pose, unit: Unit) -> [Unit; 4] {
  claim never panics
  claim every other: Unit { result.has(other) == ball.touches(unit, other) }

  head_on = pose.facing(middle(unit))
  around = touching[unit].sorted_by(other => bearing(head_on, other))
  prove around.size == 4
  prove every other: Unit { touching[unit].has(other) == ball.touches(unit, other) }
  prove every other: Unit { around.has(other) == ball.touches(unit, other) }
  quarters = [0, 1, 2, 3]
  shift = quarters.max_by(by => {
    quarters.sum(i => (bearing(head_on, around[(i + by) % 4]) - F64(i) * pi / 2.0).cos())
  }) else panic("there are four ways to deal them")

  prove 0 <= shift < 4
  proof { cases shift }
  [around[shift], around[(shift + 1) % 4], around[(shift + 2) % 4], around[(shift + 3) % 4]]
}

pub fn unit_beside(pose: Pose, unit: Unit, arrow: Arrow) -> Unit {
  claim never panics
  claim ball.touches(unit, result)

  deal_arrows(pose, unit)[Int(arrow)]
}

fn bearing(pose: Pose, unit: Unit) -> F64 {
  seen = pose.see(middle(unit))
  seen.y.atan2(seen.x)
}

pub fn facets_of(unit: Unit) -> [Facet; 2] { [facets[2 * unit], facets[2 * unit + 1]] }

// A unit's four corners, in order.
pub fn diamond(unit: Unit) -> List<Vector> {
  [one, other] = facets_of(unit)
  [one.foot, one.peak, other.foot, other.peak]
}

pub fn Facet.corners(self) -> List<Vector> { [@foot, @toe, @peak] }
pub fn Facet.outward(self) -> Vector { (@toe - @foot).cross(@peak - @foot).direction() }
pub fn Facet.faces(self, pose: Pose) -> Bool { pose.see(@outward()).z > 0.0 }

// The corners of the holder's flap, where it lies on this facet.
pub fn Facet.flap(self) -> List<Vector> {
  [@foot.toward(@peak, 0.5), @peak.toward(@foot.toward(@toe, 0.5), 0.46), @peak]
}

// The ends of some lines that run along the facet, beside its fold.
pub fn Facet.stripes(self) -> List<(Vector, Vector)> {
  [0.1, 0.3, 0.5, 0.7].map(share => (@foot.toward(@peak, share), @toe.toward(@peak, share)))
}

// A unit twists as it comes away from the ball. At a height of 0 it's in its slot, and at 1 it's
// clear.
pub fn Facet.lifted(self, height: F64) -> Facet {
  (axis, twist) = (middle(@unit), height * 0.7)
  [foot, toe, peak] = @corners().map(corner => {
    along = axis * axis.dot(corner)
    twisted = along + (corner - along) * twist.cos() + axis.cross(corner) * twist.sin()
    twisted * (1.0 + height * 0.3)
  }) else panic("a facet is a triangle")

  Facet { ..self, foot, toe, peak }
}

pub fn project(pose: Pose, place: Vector) -> Spot {
  seen = pose.see(place)
  Spot { x: seen.x, y: -seen.y } * scale
}

// The facets are mirror images of each other, so the order of their centers is also the order in
// which they hide each other.
pub fn far_to_near(pose: Pose) -> List<Facet> {
  facets.sorted_by(facet => pose.see(facet.foot + facet.toe + facet.peak).z)
}

// Points lie in hollows, so the peaks hide those that are near the edge.
pub fn shows_point(pose: Pose, point: Point) -> Bool { pose.see(places[point]).z > 0.15 }

// The unit that's drawn at a spot, unless a point's badge covers it.
pub fn unit_at(pose: Pose, spot: Spot) -> Unit? {
  is_on_badge = ball.points.any(point => {
    shows_point(pose, point) and (project(pose, places[point]) - spot).length() < badge_radius
  })

  if is_on_badge { return none }
  far_to_near(pose).last_where(facet => covers(pose, facet, spot))?.unit
}

// Only a facet that faces the viewer has the spot on the inner side of all three edges.
fn covers(pose: Pose, facet: Facet, spot: Spot) -> Bool {
  corners = facet.corners().map(corner => project(pose, corner) - spot)
  [0, 1, 2].all(i => {
    (from, to) = (corners[i], corners[(i + 1) % 3])
    from.x * to.y - from.y * to.x <= 1e-9
  })
}
