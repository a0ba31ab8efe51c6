// How a ball of thirty Sonobe units is joined. Its points are the corners of an icosahedron, and
// each unit lies along one edge.

pub const point_count = 12
pub const unit_count = 30

pub type Point = Int where 0 <= it < point_count
pub type Unit = Int where 0 <= it < unit_count

pub const points: List<Point> = List.filled_by(point_count, point => point)
pub const units: List<Unit> = List.filled_by(unit_count, unit => unit)

const letters = "ABCDEFGHIJKL"

// The five points around each point, counterclockwise as seen from outside. A is the top of the
// ball, B to F are its upper ring, G to K are its lower ring, and L is the bottom. Every other
// table here is worked out from this one.
const ring_letters = "BCDEF AFKGC ABGHD ACHIE ADIJF AEJKB CBKLH DCGLI EDHLJ FEILK BFJLG KJIHG"

pub const rings: List<List<Point>> = ring_letters.words().list().map(read_ring)

// The two points that each unit joins, in alphabetical order.
pub const ends: List<(Point, Point)> = list_ends()

// The five units that meet at each point, counterclockwise.
pub const units_at: List<List<Unit>> =
  points.map(point => rings[point].map(to => between(point, to)))

// A unit has two pockets. These are the two neighbors whose flaps go into them.
pub const holders: List<(Unit, Unit)> =
  ends.map(((a, b)) => (between(a, next_around(a, b)), between(b, next_around(b, a))))

fn read_ring(ring: Str) -> List<Point> { ring.bytes.map(letter => Int(letter - 'A')) }

fn list_ends() -> List<(Point, Point)> {
  var found = List<(Point, Point)>()
  for a in points {
    for b in points {
      if a < b and rings[a].has(b) { found.push((a, b)) }
    }
  }

  found
}

pub fn between(a: Point, b: Point) -> Unit {
  ends.find((min(a, b), max(a, b))) else panic("no unit joins these points")
}

// The point that follows `from`, going counterclockwise around `center`.
pub fn next_around(center: Point, from: Point) -> Point {
  place = rings[center].find(from) else panic("these points aren't neighbors")
  rings[center][(place + 1) % 5]
}

// Whether one of `unit`'s flaps goes into a pocket of `other`.
pub fn tucks_into(unit: Unit, other: Unit) -> Bool {
  holders[other].0 == unit or holders[other].1 == unit
}

pub fn touches(unit: Unit, other: Unit) -> Bool {
  tucks_into(unit, other) or tucks_into(other, unit)
}

pub fn point_name(point: Point) -> Text { letters[point..point + 1] }

// A unit is named for its points, as in "AB".
pub fn unit_name(unit: Unit) -> Text { point_name(ends[unit].0) + point_name(ends[unit].1) }

pub fn unit_named(name: Str) -> Unit? {
  claim if result is some(unit) {
    unit_name(unit) == name
  } else {
    every unit: Unit { unit_name(unit) != name }
  }

  units.first_where(unit => unit_name(unit) == name)
}

// Reads a list that's written in the source, such as "AB KL".
pub fn units_named(names: Str) -> List<Unit> {
  require names.words().list().all(name => unit_named(name) is not none)

  names.words().list().map(name => unit_named(name) else panic("no unit is named {name}"))
}

// The ball never changes, so the build tries every case of these, and the claims rest on that.
const has_two_points_a_unit: Bool = units.all(unit => {
  points.filter(point => units_at[point].has(unit)) == [ends[unit].0, ends[unit].1]
})

const has_five_units_a_point: Bool =
  points.all(point => { units.count(unit => units_at[point].has(unit)) == 5 })

const has_two_flaps_a_unit: Bool =
  units.all(unit => { units.count(other => tucks_into(unit, other)) == 2 })

const has_a_name_for_each_unit: Bool = units.all(unit => unit_named(unit_name(unit)) == unit)

pub spec fn belongs_to(unit: Unit, point: Point) -> Bool {
  point == ends[unit].0 or point == ends[unit].1
}

pub proof fn each_unit_belongs_to_exactly_two_points(unit: Unit, point: Point) {
  claim ends.size == 30 and has_two_points_a_unit
  claim ends[unit].0 != ends[unit].1 and units_at[point].has(unit) == belongs_to(unit, point)
}

pub proof fn units_meet_in_fives() { claim units_at.size == 12 and has_five_units_a_point }

// The inspector goes through `units`, and finds the one that's chosen by its name.
pub proof fn every_unit_can_be_picked_from_a_list(unit: Unit) {
  claim units.size == 30 and units[unit] == unit and has_a_name_for_each_unit
}

pub proof fn names_differ(unit: Unit, other: Unit) {
  claim (unit_name(unit) == unit_name(other)) == (unit == other)

  // A name's two letters give its unit's two points.
  prove unit_name(unit).bytes[0] == letters[ends[unit].0]
    and unit_name(unit).bytes[1] == letters[ends[unit].1]
  prove unit_name(other).bytes[0] == letters[ends[other].0]
    and unit_name(other).bytes[1] == letters[ends[other].1]
}

// At each of a unit's two points, it's held by the next unit counterclockwise, and by no other.
pub proof fn a_unit_is_held_at_each_end(unit: Unit, other: Unit) {
  claim holders[unit].0 != holders[unit].1
  claim tucks_into(other, unit)
    == (follows(ends[unit].0, unit, other) or follows(ends[unit].1, unit, other))
}

spec fn follows(point: Point, unit: Unit, next: Unit) -> Bool {
  any place in 0..5 {
    units_at[point][place] == unit and units_at[point][(place + 1) % 5] == next
  }
}

// As on real paper, a unit has two flaps, and the units chase each other round each peak in threes.
// Each tuck is in just one such chase. A ring that was written clockwise would break this.
pub proof fn units_chase_each_other_in_threes(unit: Unit, other: Unit) {
  claim has_two_flaps_a_unit
  claim if tucks_into(other, unit) {
    not tucks_into(unit, other)
      and tucks_into(unit, holders[other].0) != tucks_into(unit, holders[other].1)
  }
}

pub proof fn counting_round_a_point(point: Point, test: fn(Unit) -> Bool) {
  claim units_at[point].count(test) == units.count(unit => belongs_to(unit, point) and test(unit))

  counting_some_units(units_at[point], test)
  prove every unit: Unit { units_at[point].has(unit) == belongs_to(unit, point) } by {
    each_unit_belongs_to_exactly_two_points(unit, point)
  }
}

// Counting along a list with no repeats comes to the same as picking it out of all thirty.
proof fn counting_some_units(listed: [Unit], test: fn(Unit) -> Bool) {
  require listed.all_distinct(unit => unit)
  claim listed.count(test) == units.count(unit => listed.has(unit) and test(unit))

  last = listed.last() else return
  rest = listed[..listed.size - 1]
  counting_some_units(rest, test)
  count_differs_at(
    units,
    last,
    unit => listed.has(unit) and test(unit),
    unit => rest.has(unit) and test(unit),
  )
}
