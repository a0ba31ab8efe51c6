// The lemmas which say that the sixty turns are the ball's rotations.
part of turning

// A rotation keeps each point's five neighbors, in the same counterclockwise order.
spec fn is_rotation(from: [Point]) -> Bool {
  from.size == 12 and every point: Point {
    any spin in 0..5 { spins_ring(from, point, spin) }
  }
}

spec fn spins_ring(from: [Point], point: Point, spin: Int) -> Bool {
  require from.size == 12 and 0 <= spin < 5

  every place in 0..5 {
    from[ball.rings[point][place]] == ball.rings[from[point]][(place + spin) % 5]
  }
}

pub proof fn each_turn_is_a_rotation(turn: Turn) { claim is_rotation(point_sources[turn]) }

pub proof fn units_go_with_their_points(turn: Turn, unit: Unit, point: Point) {
  claim ball.belongs_to(unit, point)
    == ball.belongs_to(sources[turn][unit], point_sources[turn][point])
}

pub proof fn no_two_turns_are_alike(turn: Turn, other: Turn) {
  claim (sources[turn] == sources[other]) == (turn == other)
}

pub proof fn every_rotation_is_a_turn(from: [Point]) {
  require is_rotation(from)
  claim any turn: Turn { from == point_sources[turn] }

  prove every spin in 0..5 {
    if spins_ring(from, 0, spin) { from == point_sources[5 * from[0] + spin] }
  } by {
    turn = 5 * from[0] + spin
    each_turn_is_a_rotation(turn)
    two_points_settle_a_rotation(from, point_sources[turn])
  }
}

// Agreement spreads from A and B to the rings round A, B, E and G, which cover the ball.
proof fn two_points_settle_a_rotation(one: [Point], other: [Point]) {
  require is_rotation(one) and is_rotation(other) and one[0] == other[0] and one[1] == other[1]
  claim one == other

  a_neighbor_settles_a_ring(one, other, 0)
  a_neighbor_settles_a_ring(one, other, 1)
  a_neighbor_settles_a_ring(one, other, 4)
  a_neighbor_settles_a_ring(one, other, 6)
}

proof fn a_neighbor_settles_a_ring(one: [Point], other: [Point], point: Point) {
  require is_rotation(one) and is_rotation(other) and one[point] == other[point]
  require one[ball.rings[point][0]] == other[ball.rings[point][0]]
  claim every place in 0..5 {
    one[ball.rings[point][place]] == other[ball.rings[point][place]]
  }
}
