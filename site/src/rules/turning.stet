// The sixty ways to turn the ball onto itself, and one standard form for all the turned copies of a
// position. Mirror images aren't copies, since their flaps would tuck the other way round.
import ./ball { Point, Unit, unit_count }
import ./position { Player, Position, Slot, Slots }

part rotation_proof
part symmetry_proof
part turning_proof

pub const turn_count = 60

pub type Turn = Int where 0 <= it < turn_count

// After a turn, point p has what was at point `point_sources[turn][p]`. Any of twelve points can
// come to the top, with any of five spins about it. Turn 0 leaves the ball as it is.
pub const point_sources: List<List<Point>> =
  List.filled_by(turn_count, turn => point_sources_for(turn / 5, turn % 5))

// Likewise, slot u has what was in slot `sources[turn][u]`.
pub const sources: List<List<Unit>> =
  point_sources.map(from => ball.ends.map(((a, b)) => ball.between(from[a], from[b])))

// Each point's opposite, on the far side of the ball.
const opposites: List<Point> = [11, 8, 9, 10, 6, 7, 4, 5, 1, 2, 3, 0]

fn point_sources_for(top: Point, spin: Int) -> List<Point> {
  var from = ball.points
  from[0] = top
  for place, point in ball.rings[0] { from[point] = ball.rings[top][(place + spin) % 5] }
  for point in 0..6 { from[opposites[point]] = opposites[from[point]] }
  from
}

pub fn turned(start: Position, turn: Turn) -> Position {
  claim every unit: Unit { result.slots[unit] == start.slots[sources[turn][unit]] }
  claim result == Position { ..start, slots: result.slots }

  var slots = start.slots
  for unit in 0..unit_count { slots[unit] = start.slots[sources[turn][unit]] }
  Position { ..start, slots }
}

// Of a position's turned copies, this is the one that would come first in a dictionary.
pub fn standard(start: Position) -> Position { turned(start, first_turn(start.slots)) }

// A turn that takes a position's standard form back to the position.
pub fn turn_back_to(start: Position) -> Turn { arithmetic.rest[first_turn(start.slots)][0] }

fn first_turn(slots: Slots) -> Turn {
  claim every turn: Turn { spelling(slots, result) <= spelling(slots, turn) }

  var best: Turn = 0, least = spelling(slots, 0)
  for turn in 1..turn_count {
    invariant least == spelling(slots, best)
    invariant every earlier in 0..turn { least <= spelling(slots, earlier) }

    candidate = spelling(slots, turn)
    if candidate < least { (best, least) = (turn, candidate) }
  }

  best
}

// A turned copy as a word, with a letter for each slot.
fn spelling(slots: Slots, turn: Turn) -> [u8; unit_count] {
  claim every unit: Unit { result[unit] == letter(slots[sources[turn][unit]]) }

  var word = [u8(0); unit_count]
  for unit in 0..unit_count { word[unit] = letter(slots[sources[turn][unit]]) }
  word
}

table letter(slot: Slot) -> u8 {
  :locked(:first)  => 'F'
  :locked(:second) => 'S'
  :barred          => 'b'
  :loose(:first)   => 'f'
  :loose(:second)  => 's'
  :open            => 'z'
}

pub proof fn copies_share_a_standard_form(start: Position, turn: Turn) {
  claim standard(turned(start, turn)) == standard(start)

  // Each of the two standard forms is a turned copy of both positions, so neither sorts first.
  other = turned(start, turn)
  (mine, theirs) = (first_turn(start.slots), first_turn(other.slots))
  turns_combine(arithmetic, start, turn, theirs)
  turns_complete(arithmetic, start, turn, mine)
}

pub proof fn a_standard_form_turns_back(start: Position) {
  claim turned(standard(start), turn_back_to(start)) == start

  turns_undo(arithmetic, start, first_turn(start.slots))
}
