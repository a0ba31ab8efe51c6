// What the search is meant to find, said with no pruning, memory or turning. None of it is built.
import ../rules/ball { Unit }
import ../rules/position { Position }
import ../rules/turning { Turn }
import ./estimate { estimate, point_worth }

pub const beyond_any_score = 10_000

// How many points ahead the player who is to move will finish, if both sides play their best.
pub spec fn final_lead(at: Position) -> Int {
  opaque

  decreases (at.longest_finish(), 31)

  if at.is_complete() { at.lead() } else { final_lead_among(at, 30) }
}

// The same, if this move has to be in one of the first `count` slots.
spec fn final_lead_among(at: Position, count: Int) -> Int {
  require 0 <= count <= 30 and not at.is_complete()
  decreases (at.longest_finish(), count)

  if count == 0 { return -beyond_any_score }
  (move, rest) = (count - 1, final_lead_among(at, count - 1))
  if not at.allows(move) { return rest }
  proof position.a_move_brings_the_end_nearer(at, move)
  max(rest, -final_lead(at.after(move)))
}

// The best estimate that the player who is to move can make sure of, this many moves ahead.
pub spec fn outlook(at: Position, depth: Int) -> Int {
  opaque

  decreases (max(depth, 0), 31)
  claim -beyond_any_score <= result <= beyond_any_score

  if depth <= 0 or at.is_complete() { estimate(at) } else { outlook_among(at, depth, 30) }
}

spec fn outlook_among(at: Position, depth: Int, count: Int) -> Int {
  require 0 <= count <= 30 and depth > 0
  decreases (depth, count)
  claim -beyond_any_score <= result <= beyond_any_score

  if count == 0 { return -beyond_any_score }
  (move, rest) = (count - 1, outlook_among(at, depth, count - 1))
  if at.allows(move) { max(rest, -outlook(at.after(move), depth - 1)) } else { rest }
}

pub proof fn an_outlook_is_the_best_moves(at: Position, depth: Int) {
  require depth > 0 and not at.is_complete()
  claim every move: Unit {
    if at.allows(move) { -outlook(at.after(move), depth - 1) <= outlook(at, depth) }
  }

  claim outlook(at, depth) == -beyond_any_score or any move: Unit {
    at.allows(move) and -outlook(at.after(move), depth - 1) == outlook(at, depth)
  }

  the_best_among(at, depth, 30)
}

proof fn the_best_among(at: Position, depth: Int, count: Int) {
  require 0 <= count <= 30 and depth > 0

  best = outlook_among(at, depth, count)
  claim every move in 0..count {
    if at.allows(move) { -outlook(at.after(move), depth - 1) <= best }
  }

  claim best == -beyond_any_score or any move in 0..count {
    at.allows(move) and -outlook(at.after(move), depth - 1) == best
  }

  if count > 0 { the_best_among(at, depth, count - 1) }
}

pub proof fn a_turn_changes_no_outlook(at: Position, turn: Turn, depth: Int) {
  decreases max(depth, 0)
  claim outlook(turning.turned(at, turn), depth) == outlook(at, depth)

  (other, from) = (turning.turned(at, turn), turning.sources[turn])
  estimate.a_turn_changes_no_estimate(at, turn)
  turning.a_turn_leaves_the_end_as_near(at, turn)
  if depth <= 0 or at.is_complete() { return }
  prove every move: Unit {
    other.allows(move) == at.allows(from[move])
      and if other.allows(move) {
        outlook(other.after(move), depth - 1) == outlook(at.after(from[move]), depth - 1)
      }
  } by {
    turning.moves_turn_with_the_ball(at, turn, move)
    if at.allows(from[move]) {
      a_turn_changes_no_outlook(at.after(from[move]), turn, depth - 1)
    }
  }

  turning.every_unit_lands_somewhere(turn)
  an_outlook_is_the_best_moves(at, depth)
  an_outlook_is_the_best_moves(other, depth)
}

pub proof fn looking_to_the_end_finds_the_final_lead(at: Position, depth: Int) {
  require at.is_lawful() and depth >= at.longest_finish()
  decreases depth
  claim outlook(at, depth) == point_worth * final_lead(at)

  if at.is_complete() {
    estimate.a_finished_ball_is_no_guess(at)
    return
  }

  prove every move: Unit {
    if at.allows(move) {
      outlook(at.after(move), depth - 1) == point_worth * final_lead(at.after(move))
    }
  } by {
    position.a_move_keeps_the_law(at, move)
    position.a_move_brings_the_end_nearer(at, move)
    looking_to_the_end_finds_the_final_lead(at.after(move), depth - 1)
  }

  the_two_agree_among(at, depth, 30)
}

proof fn the_two_agree_among(at: Position, depth: Int, count: Int) {
  require 0 <= count <= 30 and depth > 0 and not at.is_complete()
  require every move: Unit {
    if at.allows(move) {
      outlook(at.after(move), depth - 1) == point_worth * final_lead(at.after(move))
    }
  }

  (seen, lead) = (outlook_among(at, depth, count), final_lead_among(at, count))
  claim if any move in 0..count { at.allows(move) } {
    seen == point_worth * lead
  } else {
    seen == -beyond_any_score and lead == -beyond_any_score
  }

  if count > 0 { the_two_agree_among(at, depth, count - 1) }
}

pub proof fn an_outlook_ends_in_an_estimate(at: Position, depth: Int) {
  claim if depth <= 0 or at.is_complete() { outlook(at, depth) == estimate(at) }
}

pub proof fn a_standard_form_has_the_same_outlook(at: Position, depth: Int) {
  claim outlook(turning.standard(at), depth) == outlook(at, depth)

  turning.a_standard_form_turns_back(at)
  a_turn_changes_no_outlook(turning.standard(at), turning.turn_back_to(at), depth)
}
