// The words and lemmas that the search's proofs use.
part of search

// A score above the floor isn't too high, and one below the ceiling isn't too low.
spec fn is_answer(score: Int, truth: Int, floor: Int, ceiling: Int) -> Bool {
  (score <= floor or score <= truth) and (score >= ceiling or score >= truth)
}

spec fn is_reply_to(start: Position, reply: Position) -> Bool {
  any move: Unit { start.allows(move) and start.after(move) == reply }
}

// Each of these follows a move, and each move leads to one of them or to a turned copy of one.
spec fn are_replies_to(start: Position, replies: [Position]) -> Bool {
  (every reply in replies { is_reply_to(start, reply) }) and every move: Unit {
    if start.allows(move) {
      any reply in replies {
        turning.standard(reply) == turning.standard(start.after(move))
      }
    }
  }
}

spec fn places(replies: [Reply]) -> [Position] { replies.map(reply => reply.reached) }

// A reply's score is never too low, and it's true if it's within `slack` of the best.
spec fn is_scored(reply: Reply, depth: Int, best: Int, slack: Int) -> Bool {
  truth = -outlook(reply.reached, depth)
  truth <= reply.score <= best and (reply.score < best - slack or reply.score == truth)
}

spec fn is_ranked(replies: [Reply], depth: Int, slack: Int) -> Bool {
  every reply in replies { is_scored(reply, depth, replies[0].score, slack) }
}

// None of these replies is worth more than `best`, and one is worth that much.
spec fn has_the_best(replies: [Reply], depth: Int, best: Int) -> Bool {
  (every reply in replies { -outlook(reply.reached, depth) <= best })
    and (best == -beyond_any_score
      or any reply in replies { -outlook(reply.reached, depth) == best })
}
