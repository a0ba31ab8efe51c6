// The rules of play: what a move does, and who has claimed what.
import ./ball { Point, Unit, unit_count }

part position_proof

pub const most_pulls = 3
pub const units_to_claim = 3

pub type PullCount = Int where 0 <= it <= most_pulls
pub type Player = first | second

pub fn Player.rival(self) -> Player {
  claim result != self

  if self == :first { :second } else { :first }
}

// A slot is barred for one turn after a pull. Otherwise the unit would just be put back.
pub type Slot = open | barred | loose(Player) | locked(Player)

pub fn Slot.owner(self) -> Player? {
  claim every player: Player {
    (result == player) == (self == :loose(player) or self == :locked(player))
  }

  match self {
    :loose(player) | :locked(player) => player
    :open | :barred => none
  }
}

pub fn Slot.is_filled(self) -> Bool {
  claim result == (@owner() is not none)

  self is :loose(_) | :locked(_)
}

pub type Slots = [Slot; unit_count]

// A game's first position comes from `opening`. The two counts here are of the pulls that are left.
pub data Position {
  slots: Slots = [Slot.open; unit_count],
  mover: Player = :first,
  first_pulls: PullCount,
  second_pulls: PullCount,
}

// How many pulls each player begins with.
pub data Allowance { first: PullCount, second: PullCount }

pub const three_each = Allowance { first: 3, second: 3 }

pub fn Allowance.of_player(self, player: Player) -> PullCount {
  if player == :first { @first } else { @second }
}

pub fn opening(allowance: Allowance) -> Position {
  claim result.mover == :first and every unit: Unit { result.slots[unit] == :open }
  claim result.pulls_left(:first) == allowance.first
    and result.pulls_left(:second) == allowance.second

  Position { first_pulls: allowance.first, second_pulls: allowance.second }
}

pub fn Position.pulls_left(self, player: Player) -> PullCount {
  if player == :first { @first_pulls } else { @second_pulls }
}

pub fn Position.is_complete(self) -> Bool {
  claim result == every unit: Unit { @slots[unit].is_filled() }

  @slots.all(slot => slot.is_filled())
}

// A move only has to name a unit, since what's in that slot decides what happens.
pub type Ruling = insert | pull | is_locked | is_own | is_barred | no_pulls

pub fn Position.ruling(self, unit: Unit) -> Ruling {
  claim (result == :insert) == (@slots[unit] == :open)

  match @slots[unit] {
    :open => :insert
    :barred => :is_barred
    :locked(_) => :is_locked
    :loose(owner) if owner == @mover => :is_own
    :loose(_) => if @pulls_left(@mover) > 0 { :pull } else { :no_pulls }
  }
}

pub fn Position.allows(self, unit: Unit) -> Bool {
  spec can_pull = @slots[unit] == :loose(@mover.rival()) and @pulls_left(@mover) > 0
  claim result == (@slots[unit] == :open or can_pull)

  @ruling(unit) is :insert | :pull
}

pub fn Position.moves(self) -> List<Unit> {
  // Every move that's allowed is listed, once, and no other is.
  claim every unit: Unit { result.has(unit) == @allows(unit) }
  claim result.all_distinct(unit => unit)
  claim never panics

  ball.units.filter(unit => @allows(unit))
}

// How many of the two neighbors that tuck into this slot are there.
pub fn flaps_at(slots: Slots, unit: Unit) -> Int {
  claim result == ball.units.count(it => ball.tucks_into(it, unit) and slots[it].is_filled())

  (one, other) = ball.holders[unit]
  Int(slots[one].is_filled()) + Int(slots[other].is_filled())
}

pub fn Position.after(self, move: Unit) -> Position {
  require @allows(move)
  spec is_pull = @slots[move].is_filled()
  claim never panics

  // A locked unit is never removed, loosened or recolored.
  claim every unit: Unit {
    if @slots[unit] is :locked(_) { result.slots[unit] == @slots[unit] }
  }

  // Just one unit goes in or comes out, and just the slot that it leaves is barred.
  claim result.slots[move].owner() == if is_pull { none } else { some(@mover) }
  claim every unit: Unit {
    unit == move or result.slots[unit].owner() == @slots[unit].owner()
  }

  claim every unit: Unit {
    (result.slots[unit] == :barred) == (is_pull and unit == move)
  }

  // A unit locks when both flaps are tucked into it, and no sooner.
  claim every unit: Unit {
    is_held = result.slots[unit].is_filled() and flaps_at(result.slots, unit) == 2
    (result.slots[unit] is :locked(_)) == (is_held or @slots[unit] is :locked(_))
  }

  // The players take turns, and only a pull costs one of the mover's pulls.
  claim result.mover != @mover
  claim result.pulls_left(@mover) == @pulls_left(@mover) - Int(is_pull)
  claim result.pulls_left(result.mover) == @pulls_left(result.mover)

  var next = Position { ..self, mover: @mover.rival() }
  next.slots[move] = if @slots[move] == :open { :loose(@mover) } else { :open }
  next.slots = settled(next.slots)
  if @slots[move] != :open {
    next.slots[move] = :barred
    if @mover == :first { next.first_pulls -= 1 } else { next.second_pulls -= 1 }
  }

  next
}

fn settled(slots: Slots) -> Slots {
  claim every unit: Unit { result[unit] == settled_slot(slots, unit) }

  var next = slots
  for unit in 0..unit_count { next[unit] = settled_slot(slots, unit) }
  next
}

// Last turn's bar is lifted, and a unit that has both its flaps locks.
fn settled_slot(slots: Slots, unit: Unit) -> Slot {
  match slots[unit] {
    :barred => :open
    :loose(owner) if flaps_at(slots, unit) == 2 => :locked(owner)
    else => slots[unit]
  }
}

pub fn Position.share(self, point: Point, player: Player) -> Int {
  ball.units_at[point].count(unit => @slots[unit].owner() == player)
}

// A share counts each of the player's units that ends at the point, once, and no other.
pub proof fn a_share_counts_the_units_at_a_point(at: Position, point: Point, player: Player) {
  claim at.share(point, player)
    == ball.units.count(unit => ball.belongs_to(unit, point) and at.slots[unit].owner() == player)

  ball.counting_round_a_point(point, unit => at.slots[unit].owner() == player)
}

// A claim lasts only as long as its majority does, so a pull can undo it.
pub fn Position.claimant(self, point: Point) -> Player? {
  claim every player: Player { (result == player) == (@share(point, player) >= 3) }
  claim if @is_complete() { result is not none }

  if @share(point, :first) >= units_to_claim { return :first }
  if @share(point, :second) >= units_to_claim { return :second }
  none
}

pub spec fn Position.locked_share(self, point: Point, player: Player) -> Int {
  ball.units_at[point].count(unit => @slots[unit] == :locked(player))
}

// A point is sealed once its majority is locked, and then it can't change hands.
pub fn Position.is_sealed(self, point: Point) -> Bool {
  claim result == any player: Player { @locked_share(point, player) >= 3 }
  claim if result { @claimant(point) is not none }

  Player.all.any(player => {
    ball.units_at[point].count(unit => @slots[unit] == :locked(player)) >= units_to_claim
  })
}

pub fn Position.score(self, player: Player) -> Int {
  claim result == range_list(0, 12).count(point => @share(point, player) >= 3)

  ball.points.count(point => @claimant(point) == player)
}

// How many more points the player who is to move has than their rival.
pub spec fn Position.lead(self) -> Int { @score(@mover) - @score(@mover.rival()) }

// No point counts for both players, and on a complete ball none is left out.
pub proof fn the_scores_share_twelve_points(at: Position) {
  claim at.score(:first) + at.score(:second) <= 12
  claim if at.is_complete() { at.score(:first) + at.score(:second) == 12 }
}

// The most moves that can be left. Each pull takes a move, and another to fill its slot again.
pub fn Position.longest_finish(self) -> Int {
  claim 0 <= result <= 42 and (result == 0) == @is_complete()
  claim never panics

  gaps = @slots.count(slot => not slot.is_filled())
  if gaps == 0 { 0 } else { gaps + 2 * (@first_pulls + @second_pulls) }
}

pub fn Position.units_of(self, player: Player) -> Int {
  @slots.count(slot => slot.owner() == player)
}

// What's true of every position in a game, though not of every value of the type.
pub spec fn Position.is_lawful(self) -> Bool {
  is_settled = every unit: Unit {
    if @slots[unit] is :loose(_) { flaps_at(@slots, unit) < 2 }
  }

  has_room = @is_complete() or any unit: Unit { @slots[unit] == :open }
  is_settled and has_room and @units_of(:first) - @units_of(:second) == Int(@mover == :second)
}

// Where a run of moves leads, or none if one of them isn't allowed.
pub spec fn Position.after_all(self, moves: [Unit]) -> Position? {
  last = moves.last() else return self
  before = try @after_all(moves[..moves.size - 1])
  if before.allows(last) { before.after(last) } else { none }
}

// However it's played from here, a game has no more moves than `longest_finish` gives.
pub proof fn no_game_outlasts_the_longest_finish(start: Position, moves: [Unit]) {
  require start.is_lawful()
  claim if start.after_all(moves) is some(end) {
    end.is_lawful() and moves.size + end.longest_finish() <= start.longest_finish()
  }

  last = moves.last() else return
  no_game_outlasts_the_longest_finish(start, moves[..moves.size - 1])
  before = start.after_all(moves[..moves.size - 1]) else return
  if before.allows(last) {
    a_move_keeps_the_law(before, last)
    a_move_brings_the_end_nearer(before, last)
  }
}

pub spec fn Position.keeps_the_locks_of(self, earlier: Position) -> Bool {
  every unit: Unit {
    if earlier.slots[unit] is :locked(_) { @slots[unit] == earlier.slots[unit] }
  }
}
