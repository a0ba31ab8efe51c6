// The words and lemmas that the search's proofs use.
part of search

// A score above the floor isn't too high, and one below the ceiling isn't too low.
spec fn is_answer(score: Int, truth: Int, floor: Int, ceiling: Int) -> Bool {
  (score <= floor or score <= truth) and (score >= ceiling or score >= truth)
}

spec fn is_reply_to(start: Position, reply: Position) -> Bool {
  any move: Unit { start.allows(move) and start.after(move) == reply }
}

// Each of these follows a move, and each move leads to one of them or to a turned copy of one.
spec fn are_replies_to(start: Position, replies: [Position]) -> Bool {
  (every reply in replies { is_reply_to(start, reply) }) and every move: Unit {
    if start.allows(move) {
      any reply in replies {
        turning.standard(reply) == turning.standard(start.after(move))
      }
    }
  }
}

spec fn places(replies: [Reply]) -> [Position] { replies.map(reply => reply.reached) }

// A reply's score is never too low, and it's true if it's within `slack` of the best.
spec fn is_scored(reply: Reply, depth: Int, best: Int, slack: Int) -> Bool {
  truth = -outlook(reply.reached, depth)
  truth <= reply.score <= best and (reply.score < best - slack or reply.score == truth)
}

spec fn is_ranked(replies: [Reply], depth: Int, slack: Int) -> Bool {
  every reply in replies { is_scored(reply, depth, replies[0].score, slack) }
}

// None of these replies is worth more than `best`, and one is worth that much unless it's the
// least.
spec fn has_the_best(replies: [Reply], depth: Int, best: Int) -> Bool {
  (every reply in replies { -outlook(reply.reached, depth) <= best })
    and (best == -beyond_any_score
      or any reply in replies { -outlook(reply.reached, depth) == best })
}

proof fn copies_have_one_outlook(one: Position, other: Position, depth: Int) {
  claim if turning.standard(one) == turning.standard(other) {
    outlook(one, depth) == outlook(other, depth)
  }

  // Each has the outlook of the form that they share.
  best_play.a_standard_form_has_the_same_outlook(one, depth)
  best_play.a_standard_form_has_the_same_outlook(other, depth)
}

// A move is worth as much as the reply that stands for it.
proof fn a_move_has_a_reply(start: Position, replies: [Reply], move: Unit, depth: Int) {
  require are_replies_to(start, places(replies)) and start.allows(move)
  claim any reply in replies {
    turning.standard(reply.reached) == turning.standard(start.after(move))
      and outlook(reply.reached, depth) == outlook(start.after(move), depth)
  }

  prove every reply in replies {
    if turning.standard(reply.reached) == turning.standard(start.after(move)) {
      outlook(reply.reached, depth) == outlook(start.after(move), depth)
    }
  } by {
    copies_have_one_outlook(reply.reached, start.after(move), depth)
  }
}

proof fn a_ranking_gives_the_outlook(start: Position, replies: [Reply], depth: Int, slack: Int) {
  require are_replies_to(start, places(replies)) and slack >= 0
  require depth == 0
    or (depth > 0 and not start.is_complete() and is_ranked(replies, depth - 1, slack))
  claim replies.is_empty() == start.moves().is_empty()
  claim if depth > 0 and not replies.is_empty() { replies[0].score == outlook(start, depth) }

  if start.moves().first() is some(move) { a_move_has_a_reply(start, replies, move, 0) }
  best = replies.first() else return
  prove places(replies)[0] == best.reached and is_reply_to(start, best.reached)
  if depth == 0 { return }
  best_play.an_outlook_is_the_best_moves(start, depth)
  prove every move: Unit {
    if start.allows(move) { -outlook(start.after(move), depth - 1) <= best.score }
  } by {
    a_move_has_a_reply(start, replies, move, depth - 1)
  }
}

proof fn a_ranking_gives_the_good_moves(
  start: Position,
  replies: [Reply],
  depth: Int,
  least: Int,
  slack: Int,
) {
  require are_replies_to(start, places(replies)) and slack >= 0
  require replies.is_empty() or least == replies[0].score - slack
  require if depth == 0 {
    every reply in replies { reply.score == 0 }
  } else {
    is_ranked(replies, depth - 1, slack)
  }

  claim every move: Unit {
    if start.allows(move) {
      (any reply in replies {
        reply.score >= least
          and turning.standard(reply.reached) == turning.standard(start.after(move))
      }) == (depth == 0 or -outlook(start.after(move), depth - 1) >= least)
    }
  } by {
    a_move_has_a_reply(start, replies, move, depth - 1)
    prove every reply in replies {
      if turning.standard(reply.reached) == turning.standard(start.after(move)) {
        outlook(reply.reached, depth - 1) == outlook(start.after(move), depth - 1)
      }
    } by {
      copies_have_one_outlook(reply.reached, start.after(move), depth - 1)
    }
  }
}

proof fn an_evaluation_fits_a_turned_copy(
  found: Evaluation,
  start: Position,
  turn: Turn,
  effort: Effort,
) {
  require found.is_true_of(start, effort)
  claim found.is_true_of(turning.turned(start, turn), effort)

  (other, from) = (turning.turned(start, turn), turning.sources[turn])
  turning.a_turn_leaves_the_end_as_near(start, turn)
  estimate.a_turn_changes_no_estimate(start, turn)
  prove every move: Unit { other.allows(move) == start.allows(from[move]) } by {
    turning.moves_turn_with_the_ball(start, turn, move)
  }

  turning.every_unit_lands_somewhere(turn)
  if start.moves().first() is some(move) { prove start.allows(move) }
  if other.moves().first() is some(move) { prove other.allows(move) }
  prove other.moves().is_empty() == start.moves().is_empty()
  prove every move: Unit {
    if other.allows(move) {
      turning.standard(other.after(move)) == turning.standard(start.after(from[move]))
        and outlook(other.after(move), found.depth - 1)
          == outlook(start.after(from[move]), found.depth - 1)
    }
  } by {
    turning.copies_share_a_standard_form(start.after(from[move]), turn)
    best_play.a_turn_changes_no_outlook(start.after(from[move]), turn, found.depth - 1)
  }
}
