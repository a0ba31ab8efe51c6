// The lemmas which say that the rules don't notice a turn.
part of turning

pub proof fn moves_turn_with_the_ball(start: Position, turn: Turn, move: Unit) {
  claim turned(start, turn).ruling(move) == start.ruling(sources[turn][move])
  claim if turned(start, turn).allows(move) {
    turned(start, turn).after(move) == turned(start.after(sources[turn][move]), turn)
  }

  (other, source) = (turned(start, turn), sources[turn][move])
  if not other.allows(move) { return }
  (mine, theirs) = (other.after(move), start.after(source))
  prove every unit: Unit { (sources[turn][unit] == source) == (unit == move) }
  prove every unit: Unit {
    mine.slots[unit].owner() == theirs.slots[sources[turn][unit]].owner()
  }

  prove every unit: Unit {
    position.flaps_at(mine.slots, unit) == position.flaps_at(theirs.slots, sources[turn][unit])
  } by {
    flaps_stay_in_their_pockets(turn, unit)
  }

  prove every unit: Unit { mine.slots[unit] == theirs.slots[sources[turn][unit]] }
}

pub proof fn points_turn_with_the_ball(start: Position, turn: Turn, point: Point, player: Player) {
  (other, source) = (turned(start, turn), point_sources[turn][point])
  claim other.share(point, player) == start.share(source, player)
  claim other.locked_share(point, player) == start.locked_share(source, player)

  a_turn_keeps_a_ring_whole(
    turn,
    point,
    unit => other.slots[unit].owner() == player,
    unit => start.slots[unit].owner() == player,
  )
  a_turn_keeps_a_ring_whole(
    turn,
    point,
    unit => other.slots[unit] == :locked(player),
    unit => start.slots[unit] == :locked(player),
  )
}

pub proof fn a_turn_changes_no_score(start: Position, turn: Turn, player: Player) {
  claim turned(start, turn).score(player) == start.score(player)

  other = turned(start, turn)
  prove every point: Point {
    other.share(point, player) == start.share(point_sources[turn][point], player)
  } by {
    points_turn_with_the_ball(start, turn, point, player)
  }

  a_turn_shuffles_the_points(turn)
  shuffling_keeps_a_count(
    ball.points,
    point_sources[turn],
    point => other.claimant(point) == player,
    point => start.claimant(point) == player,
  )
}

pub proof fn a_turn_leaves_the_end_as_near(start: Position, turn: Turn) {
  claim turned(start, turn).longest_finish() == start.longest_finish()
  claim turned(start, turn).is_complete() == start.is_complete()

  a_turn_shuffles_the_units(turn)
  permutation_map(sources[turn], ball.units, unit => start.slots[unit])
  prove turned(start, turn).slots == sources[turn].map(unit => start.slots[unit])
  prove start.slots == ball.units.map(unit => start.slots[unit])
  prove is_permutation(turned(start, turn).slots, start.slots)
}

proof fn a_turn_keeps_a_ring_whole(
  turn: Turn,
  point: Point,
  after: fn(Unit) -> Bool,
  before: fn(Unit) -> Bool,
) {
  require every unit: Unit { after(unit) == before(sources[turn][unit]) }
  claim ball.units_at[point].count(after) == ball.units_at[point_sources[turn][point]].count(before)

  source = point_sources[turn][point]
  ball.counting_round_a_point(point, after)
  ball.counting_round_a_point(source, before)
  prove every unit: Unit {
    ball.belongs_to(unit, point) == ball.belongs_to(sources[turn][unit], source)
  } by {
    units_go_with_their_points(turn, unit, point)
  }

  a_turn_shuffles_the_units(turn)
  shuffling_keeps_a_count(
    ball.units,
    sources[turn],
    unit => ball.belongs_to(unit, point) and after(unit),
    unit => ball.belongs_to(unit, source) and before(unit),
  )
}

proof fn shuffling_keeps_a_count<T: Exact>(
  items: [T],
  shuffled: [T],
  after: fn(T) -> Bool,
  before: fn(T) -> Bool,
) {
  require is_permutation(shuffled, items) and shuffled.size == items.size
  require every i in 0..items.size { after(items[i]) == before(shuffled[i]) }
  claim items.count(after) == items.count(before)

  prove every n in 0..=items.size { items[..n].count(after) == shuffled[..n].count(before) }
}

proof fn flaps_stay_in_their_pockets(turn: Turn, unit: Unit) {
  (one, other) = (sources[turn][ball.holders[unit].0], sources[turn][ball.holders[unit].1])
  moved = ball.holders[sources[turn][unit]]
  claim moved == (one, other) or moved == (other, one)
}

pub proof fn a_turn_shuffles_the_units(turn: Turn) {
  claim is_permutation(sources[turn], ball.units)
}

pub proof fn a_turn_shuffles_the_points(turn: Turn) {
  claim is_permutation(point_sources[turn], ball.points)
}

pub proof fn every_unit_lands_somewhere(turn: Turn) {
  claim every unit: Unit {
    any place: Unit { sources[turn][place] == unit }
  }

  a_turn_shuffles_the_units(turn)
  prove every unit: Unit { ball.units[unit] == unit and sources[turn].has(unit) }
}
