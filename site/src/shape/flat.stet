// The ball pressed flat, so that all thirty units show at once. Point A is in the middle, and point
// L is stretched round the whole rim.
import math { pi }
import ../rules/ball { Point, Unit }
import ./solid
import ./space { Spot, Vector }

pub const radius = 0.875
pub const rim_radius = 0.925
pub const badge_radius = 0.064
pub const rim_point: Point = 11

// This enlarges the middle. At 0.5 every unit would have the same area, but the outer ones would be
// slivers.
const bulge = 0.35

pub fn project(place: Vector) -> Spot {
  offset = Spot { x: place.x, y: -place.y }
  if offset.length() == 0.0 { return offset }
  angle = offset.length().atan2(place.z)
  offset.with_length(radius * (bulge * angle).sin() / (bulge * pi).sin())
}

// The rim has a badge for each of its five units.
pub fn badge_spots(point: Point) -> List<Spot> {
  if point != rim_point { return [project(solid.places[point])] }
  ball.rings[point].map(neighbor => project(solid.places[neighbor]).with_length(rim_radius))
}

const curve_steps = 16

// A straight line on the ball is a curve here. It stops just short of its ends, since L itself has
// no one place on the map.
pub fn curve(from: Vector, to: Vector) -> List<Spot> {
  List.filled_by(curve_steps + 1, step => {
    project(from.toward(to, (F64(step) / F64(curve_steps)).clamp(0.0001, 0.9999)))
  })
}

pub fn outline(corners: [Vector]) -> List<Spot> {
  sides = List.filled_by(corners.size, i => curve(corners[i], corners[(i + 1) % corners.size]))
  var spots = List<Spot>()
  for i, side in sides {
    next = (i + 1) % corners.size
    spots.extend(side)
    if corners[next] == solid.places[rim_point] {
      spots.extend(along_rim(side[curve_steps], sides[next][0]))
    }
  }

  spots
}

fn along_rim(from: Spot, to: Spot) -> List<Spot> {
  List.filled_by(
    curve_steps,
    step => (from + (to - from) * (F64(step) / F64(curve_steps))).with_length(radius),
  )
}

// The unit that's drawn at a spot, unless a point's badge covers it.
pub fn unit_at(spot: Spot) -> Unit? {
  is_on_badge =
    ball.points.flat_map(badge_spots).any(badge => (badge - spot).length() < badge_radius)
  if is_on_badge or spot.length() > radius { return none }
  angle = (spot.length() / radius * (bulge * pi).sin()).asin() / bulge
  offset = spot.with_length(angle.sin())
  solid.unit_toward(Vector { x: offset.x, y: -offset.y, z: angle.cos() })
}

// The map never turns, so the build tries every unit, and the claim rests on that.
const picks_each_unit_at_its_middle: Bool = ball.units.all(unit => {
  spot = project(solid.middle(unit))
  spot.length() < 1.0 and unit_at(spot) == unit
})

pub proof fn every_unit_can_be_picked_on_the_map() { claim picks_each_unit_at_its_middle }
