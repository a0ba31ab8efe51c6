// Looks ahead by alpha-beta search, a move deeper each round, until its budget runs out. It files
// each position under its standard form, so work on one counts for all of its turned copies.
import ../rules/ball { Unit }
import ../rules/game { Game }
import ../rules/position { Position }
import ../rules/turning { Turn }
import ./best_play { beyond_any_score, final_lead, outlook }
import ./estimate { estimate, point_worth }

part search_proof

// The budget counts positions and not seconds, so every device comes to the same answer. Moves that
// are within `slack` of the best count as good too.
pub data Effort { most_depth: Int, budget: Int, slack: Size = 0 }

pub data Evaluation {
  // How far ahead the player who is to move will be, in the units of `estimate`.
  score: Int = 0,
  depth: Int = 0,
  // Whether every line was followed to the end of the game.
  is_exact: Bool = false,
  // The standard forms of the positions that the good moves lead to.
  goals: List<Position> = [],
  positions_seen: Int = 0,
  // How often a turned copy of a position saved it from being searched. The two have to differ on
  // a ball that's held still.
  copies_recognized: Int = 0,
}

// What a search that went `depth` moves ahead has to say about a position.
spec fn Evaluation.is_true_of(self, start: Position, effort: Effort) -> Bool {
  most_depth = max(min(effort.most_depth, start.longest_finish()), 0)
  has_true_score = if start.moves().is_empty() {
    @score == estimate(start)
  } else {
    @depth == 0 or @score == outlook(start, @depth)
  }

  has_true_goals = every move: Unit {
    if start.allows(move) {
      @goals.has(turning.standard(start.after(move)))
        == (@depth == 0 or -outlook(start.after(move), @depth - 1) >= @score - effort.slack)
    }
  }

  min(most_depth, 2) <= @depth <= most_depth
    and @is_exact == (@depth == start.longest_finish())
    and has_true_score
    and has_true_goals
}

export fn evaluate(start: Position, effort: Effort) -> Evaluation {
  claim result.is_true_of(start, effort)
  claim terminates

  form = turning.standard(start)
  found = deepen(form, effort)
  proof turning.a_standard_form_turns_back(start)
  proof an_evaluation_fits_a_turned_copy(found, form, turning.turn_back_to(start), effort)
  found
}

pub proof fn turned_copies_get_the_same_evaluation(start: Position, turn: Turn, effort: Effort) {
  claim evaluate(turning.turned(start, turn), effort) == evaluate(start, effort)

  turning.copies_share_a_standard_form(start, turn)
}

// The computer and the hint both need a move, however little effort was spent.
pub proof fn there_is_always_a_good_move(played: Game, effort: Effort) {
  require not played.now.is_complete()
  claim not evaluate(played.now, effort).good_moves(played.now).is_empty()

  (now, found) = (played.now, evaluate(played.now, effort))
  game.a_game_ends_within_42_moves(played)
  prove now.allows(now.moves()[0])
  if found.depth > 0 { best_play.an_outlook_is_the_best_moves(now, found.depth) }
}

// When a hint says "With best play", it has the true result, and just the moves that bring it
// about.
pub proof fn an_exact_evaluation_is_best_play(played: Game, effort: Effort, move: Unit) {
  (now, found) = (played.now, evaluate(played.now, effort))

  require not now.is_complete()

  claim if found.is_exact { found.score == point_worth * final_lead(now) }
  claim if found.is_exact and effort.slack == 0 {
    found.good_moves(now).has(move)
      == (now.allows(move) and -final_lead(now.after(move)) == final_lead(now))
  }

  game.a_game_ends_within_42_moves(played)
  if not found.is_exact { return }

  // No line is longer than the search was deep, so each one ends in a true score and not a guess.
  best_play.looking_to_the_end_finds_the_final_lead(now, found.depth)
  best_play.an_outlook_is_the_best_moves(now, found.depth)
  if now.allows(move) {
    position.a_move_keeps_the_law(now, move)
    position.a_move_brings_the_end_nearer(now, move)
    best_play.looking_to_the_end_finds_the_final_lead(now.after(move), found.depth - 1)
  }
}

// The good moves, on the ball as it really stands.
pub fn Evaluation.good_moves(self, start: Position) -> List<Unit> {
  claim every move in result { start.allows(move) }
  claim every move: Unit {
    result.has(move) == (start.allows(move) and @goals.has(turning.standard(start.after(move))))
  }

  start.moves().filter(move => @goals.has(turning.standard(start.after(move))))
}

// Where each move leads, leaving out any turned copy of an earlier reply.
pub fn distinct_replies(start: Position) -> List<Position> {
  claim are_replies_to(start, result)
  claim result.all_distinct(reply => turning.standard(reply))

  var replies = List<Position>(), forms = Set<Position>()
  for done, move in start.moves() {
    invariant replies.all_distinct(it => turning.standard(it))
    invariant every it in replies { is_reply_to(start, it) and forms.has(turning.standard(it)) }
    invariant every form in forms {
      any it in replies { turning.standard(it) == form }
    }

    invariant every i in 0..done { forms.has(turning.standard(start.after(start.moves()[i]))) }

    reply = start.after(move)
    if forms.add(turning.standard(reply)) { replies.push(reply) }
  }

  replies
}

// `seen_as` is the turned copy that was searched to find this bound, on the ball held still.
data Bound { score: Int, seen_as: Position }

// The score of a position at one depth lies from `low` to `high`.
data Bounds { low: Bound, high: Bound }

// The bounds that together stand in for a search. It's empty if one is still needed.
fn Bounds.stand_ins(self, floor: Int, ceiling: Int) -> List<Bound> {
  if @high.score <= floor { return [@high] }
  if @low.score >= ceiling { return [@low] }
  if @low.score == @high.score { [@low, @high] } else { [] }
}

type Search {
  budget: Int,
  known: Map<(Position, Int), Bounds> = Map(),
  // Each reply to the start is searched in its standard form. This turn takes what follows the
  // current one back to a ball that's been held still since the start.
  turn_back: Turn = 0,
  positions_seen: Int = 0,
  copies_recognized: Int = 0,
}
  // All that the search remembers is true.
  claim every key, bounds in @known {
    bounds.low.score <= outlook(key.0, key.1) <= bounds.high.score
  }

data Reply { reached: Position, score: Int = 0 }

fn deepen(start: Position, effort: Effort) -> Evaluation {
  claim result.is_true_of(start, effort)

  var search = Search { budget: effort.budget }
  var replies = distinct_replies(start).map(reached => Reply { reached }), depth = 0
  while depth < min(effort.most_depth, start.longest_finish()) {
    invariant 0 <= depth <= max(min(effort.most_depth, start.longest_finish()), 0)
    invariant are_replies_to(start, places(replies))

    // The replies keep the scores of the last whole round.
    invariant depth == 0 or is_ranked(replies, depth - 1, effort.slack)

    replies = search.rank(replies, depth, effort.slack) else break
    depth += 1
  }

  score = replies.first()?.score else estimate(start)
  good = replies.filter(reply => reply.score >= score - effort.slack)
  proof a_ranking_gives_the_outlook(start, replies, depth, effort.slack)
  proof a_ranking_gives_the_good_moves(start, replies, depth, score - effort.slack, effort.slack)
  Evaluation {
    score,
    depth,
    is_exact: depth == start.longest_finish(),
    goals: good.map(reply => turning.standard(reply.reached)),
    positions_seen: search.positions_seen,
    copies_recognized: search.copies_recognized,
  }
}

// Scores the replies and puts the best first, or gives none if the budget runs out. Only those
// within `slack` of the best get their true scores.
fn Search.rank(edit self, replies: [Reply], depth: Int, slack: Int) -> List<Reply>? {
  proved require depth >= 0 and slack >= 0
  claim if result is some(ranking) {
    is_permutation(places(ranking), places(replies)) and is_ranked(ranking, depth, slack)
  }

  claim if depth <= 1 { result is not none }

  var ranked = List<Reply>(), best = -beyond_any_score
  for done, reply in replies {
    invariant places(ranked) == places(replies[..done])
    invariant every it in ranked { is_scored(it, depth, best, slack) }
    invariant if ranked.is_empty() {
      best == -beyond_any_score
    } else {
      any it in ranked { it.score == best }
    }

    proof best_play.a_standard_form_has_the_same_outlook(reply.reached, depth)
    floor = best - slack - 1
    @turn_back = turning.turn_back_to(reply.reached)
    score = -(try @score(turning.standard(reply.reached), depth, -beyond_any_score, -floor))
    ranked.push(Reply { ..reply, score })
    best = max(best, score)
  }

  @positions_seen += replies.size
  ranked.sorted_by(reply => -reply.score)
}

// The true score if that's between `floor` and `ceiling`, and otherwise a bound beyond one of them.
fn Search.score(edit self, at: Position, depth: Int, floor: Int, ceiling: Int) -> Int? {
  proved require depth >= 0
  claim if result is some(score) { is_answer(score, outlook(at, depth), floor, ceiling) }
  claim if depth <= 1 { result is not none }

  if depth == 0 or at.is_complete() { return estimate(at) }

  // One move from the horizon, it's quicker to look than to try sixty turns.
  if depth == 1 { return @score_last_move(at, ceiling) }
  if @positions_seen > @budget { return none }

  key = (turning.standard(at), depth)
  proof best_play.a_standard_form_has_the_same_outlook(at, depth)
  held_still = turning.turned(at, @turn_back)
  var bounds = @known.get(key) else Bounds {
    low: Bound { score: -beyond_any_score, seen_as: held_still },
    high: Bound { score: beyond_any_score, seen_as: held_still },
  }

  stand_ins = bounds.stand_ins(floor, ceiling)
  if stand_ins.first() is some(answer) {
    if stand_ins.all(bound => bound.seen_as != held_still) { @copies_recognized += 1 }
    return answer.score
  }

  best = try @score_moves(at, depth, floor, ceiling)
  if best > floor { bounds.low = Bound { score: best, seen_as: held_still } }
  if best < ceiling { bounds.high = Bound { score: best, seen_as: held_still } }
  @known[key] = bounds
  best
}

fn Search.score_moves(edit self, at: Position, depth: Int, floor: Int, ceiling: Int) -> Int? {
  proved require depth > 0 and not at.is_complete()
  claim if result is some(score) { is_answer(score, outlook(at, depth), floor, ceiling) }

  proof best_play.an_outlook_is_the_best_moves(at, depth)
  replies = at.moves().map(move => {
    reached = at.after(move)
    Reply { reached, score: -estimate(reached) }
  })

  @positions_seen += replies.size

  var best = -beyond_any_score
  prove every i, move in at.moves() { replies[i].reached == at.after(move) }
  prove has_the_best(replies, depth - 1, outlook(at, depth))
  likeliest_first = replies.sorted_by(it => -it.score)
  for done, reply in likeliest_first {
    invariant best >= -beyond_any_score and (best <= floor or best <= outlook(at, depth))
    invariant every i in 0..done { -outlook(likeliest_first[i].reached, depth - 1) <= best }

    best = max(best, -(try @score(reply.reached, depth - 1, -ceiling, -max(floor, best))))
    if best >= ceiling { break }
  }

  best
}

fn Search.score_last_move(edit self, at: Position, ceiling: Int) -> Int {
  proved require not at.is_complete()
  claim result <= outlook(at, 1) and (result >= ceiling or result == outlook(at, 1))

  proof best_play.an_outlook_is_the_best_moves(at, 1)
  var best = -beyond_any_score
  for done, move in at.moves() {
    invariant -beyond_any_score <= best <= outlook(at, 1)
    invariant every i in 0..done { -outlook(at.after(at.moves()[i]), 0) <= best }

    proof best_play.an_outlook_ends_in_an_estimate(at.after(move), 0)
    @positions_seen += 1
    best = max(best, -estimate(at.after(move)))
    if best >= ceiling { break }
  }

  best
}
