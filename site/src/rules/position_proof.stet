// Lemmas which say that each move keeps a position lawful, and brings the end nearer.
part of position

pub proof fn an_empty_ball_is_lawful(allowance: Allowance) { claim opening(allowance).is_lawful() }

pub proof fn a_move_keeps_the_law(at: Position, move: Unit) {
  require at.is_lawful() and at.allows(move)
  claim at.after(move).is_lawful()

  play_stops_when_the_ball_is_complete(at)
  a_move_changes_one_count(at, move, at.mover)
  a_move_changes_one_count(at, move, at.mover.rival())
}

pub proof fn a_move_brings_the_end_nearer(at: Position, move: Unit) {
  require at.allows(move) and not at.is_complete()
  claim at.after(move).longest_finish() < at.longest_finish()
}

// Nobody is stuck before the end, and at the end every unit is locked, with fifteen to each player.
pub proof fn play_stops_when_the_ball_is_complete(at: Position) {
  require at.is_lawful()
  claim at.moves().is_empty() == at.is_complete()
  claim if at.is_complete() {
    every unit: Unit { at.slots[unit] is :locked(_) }
  }

  claim if at.is_complete() { at.units_of(:first) == 15 and at.units_of(:second) == 15 }

  if at.moves().first() is some(move) { prove at.allows(move) }
  a_filled_slot_has_one_owner(at.slots)
}

proof fn a_move_changes_one_count(at: Position, move: Unit, player: Player) {
  require at.allows(move)
  claim at.after(move).units_of(player) - at.units_of(player)
    == Int(at.after(move).slots[move].owner() == player) - Int(at.slots[move].owner() == player)
}

proof fn a_filled_slot_has_one_owner(slots: [Slot]) {
  claim slots.count(slot => slot.owner() == :first) + slots.count(slot => slot.owner() == :second)
    == slots.count(slot => slot.is_filled())
}

pub proof fn a_seal_lasts_while_its_locks_do(at: Position, later: Position, point: Point) {
  require at.is_sealed(point) and later.keeps_the_locks_of(at)
  claim later.is_sealed(point) and later.claimant(point) == at.claimant(point)

  prove every player: Player {
    at.locked_share(point, player) <= later.locked_share(point, player)
  }

  prove every player: Player { at.locked_share(point, player) <= at.share(point, player) }
  prove every player: Player {
    later.locked_share(point, player) <= later.share(point, player)
  }
}

pub proof fn locks_outlast_any_moves(start: Position, moves: [Unit], done: Int) {
  require 0 <= done <= moves.size
  claim if start.after_all(moves) is some(end) {
    start.after_all(moves[..done]) is some(middle) and end.keeps_the_locks_of(middle)
  }

  if done < moves.size {
    locks_outlast_any_moves(start, moves[..moves.size - 1], done)
  }
}
