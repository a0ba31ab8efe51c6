import ../rules/ball
import ../rules/examples { played, wandered }

// Tries every line, with no pruning, no memory and no turning.
fn plain_score(at: Position, depth: Int) -> Int {
  if at.is_complete() {
    return point_worth * (at.score(at.mover) - at.score(at.mover.rival()))
  }

  if depth == 0 { return estimate(at) }
  at.moves().map(move => -plain_score(at.after(move), depth - 1)).max() else panic("no move")
}

fn to_depth(most_depth: Int) -> Effort { Effort { most_depth, budget: 10_000_000 } }

fn expect_plain_answer(start: Position, depth: Int, slack: Size) {
  found = evaluate(start, Effort { ..to_depth(depth), slack })
  expect found.score == plain_score(start, depth)
  expect found.good_moves(start) == start.moves().filter(move => {
    -plain_score(start.after(move), depth - 1) >= found.score - slack
  })
}

test "it agrees with a plain search in the middle of a game" (choices: [u8; 28], is_strict: Bool) {
  expect_plain_answer(wandered(choices), 4, if is_strict { 0 } else { 20 })
}

test "it agrees with a plain search where turned copies abound" {
  expect_plain_answer(played(each("", "AB", "AB IL")), 4, 0)
}

test "a search that calls itself exact has the true final lead" (choices: [u8; 36]) {
  start = wandered(choices)
  found = evaluate(start, to_depth(42))
  expect found.is_exact and found.score == plain_score(start, 99)
}

test "a search that's cut short gives the answer of its last whole round" {
  start = played("AB KL AC")
  found = evaluate(start, Effort { most_depth: 42, budget: 3000 })
  expect not found.is_exact and 2 <= found.depth <= 4
  expect found.score == plain_score(start, found.depth)
}

test "with no budget at all, there's still a move" (choices: [u8; 29], most_depth: u8) {
  start = wandered(choices)
  expect not evaluate(start, Effort { most_depth, budget: 0 }).good_moves(start).is_empty()
}

test "turned copies are recognized" {
  expect distinct_replies(played("")).size == 1
  expect evaluate(played(""), to_depth(1)).good_moves(played("")) == ball.units

  // A half turn about AB pairs off 28 of the slots. That leaves the opposite slot, and the pull.
  expect distinct_replies(played("AB")).size == 16
  expect evaluate(played(""), to_depth(4)).copies_recognized == 14
}

// Every position that can arise within some moves, on a ball that's held still.
fn arising(start: Position, moves: Int) -> Set<Position> {
  var found = Set<Position>(), latest: List<Position> = [start]
  for _ in 0..moves {
    var next = List<Position>()
    for reached in latest.flat_map(at => at.moves().map(move => at.after(move))) {
      if found.add(reached) { next.push(reached) }
    }

    latest = next
  }

  found
}

test "where no two positions that can arise are turned copies, none is counted" (
  choices: [u8; 34],
) {
  set_time_limit(120s)
  start = wandered(choices)
  positions = arising(start, 42)
  var forms = Set<Position>()
  for reached in positions { forms.add(turning.standard(reached)) }
  if forms.size == positions.size { expect evaluate(start, to_depth(42)).copies_recognized == 0 }
}

test "a position that may stand in for another can arise on the ball, held still" (
  choices: [u8; 28],
) {
  start = wandered(choices)
  positions = arising(start, 2)
  var search = Search { budget: 10_000_000 }
  _ = search.rank(distinct_replies(start).map(reached => Reply { reached }), 3, 0)
  for key, bounds in search.known {
    for bound in [bounds.low, bounds.high] {
      expect positions.has(bound.seen_as) and turning.standard(bound.seen_as) == key.0
    }
  }
}

test "a position isn't its own turned copy, even if a copy was searched before it" {
  one = played("AB AC AD")
  other = turning.turned(one, 7)
  var search = Search { budget: 10_000_000 }

  // The first of these leaves only a bound, so the second is searched, and stands in for the third.
  _ = search.score(one, 2, -beyond_any_score, 1 - beyond_any_score)
  _ = search.score(other, 2, -beyond_any_score, beyond_any_score)
  _ = search.score(other, 2, -beyond_any_score, beyond_any_score)
  expect search.copies_recognized == 0
  _ = search.score(one, 2, -beyond_any_score, beyond_any_score)
  expect search.copies_recognized == 1
}

// A question about one of three turned copies, with a window that's near their true score.
type Few = Int where 0 <= it <= 2
data Question { turn: Few, below: Few, width: Few }

// What searching one of the copies showed.
data Lesson { at: Position, low: Int, high: Int }

fn is_answered_by(lessons: [Lesson], floor: Int, ceiling: Int) -> Bool {
  lessons.any(one => {
    one.high <= floor or one.low >= ceiling or lessons.any(other => one.low == other.high)
  })
}

test "a skip counts when it's owed to other copies, and not to itself" (questions: [Question; 8]) {
  start = played("AB AC AD")
  truth = plain_score(start, 2)
  var search = Search { budget: 10_000_000 }, lessons = List<Lesson>()
  for question in questions {
    at = turning.turned(start, question.turn)
    floor = truth - question.below
    ceiling = floor + 1 + question.width
    (seen, copies) = (search.positions_seen, search.copies_recognized)
    score = search.score(at, 2, floor, ceiling) else panic("over budget")
    (is_skipped, is_counted) = (search.positions_seen == seen, search.copies_recognized > copies)

    expect is_skipped == is_answered_by(lessons, floor, ceiling)
    others = lessons.filter(lesson => lesson.at != at)
    if is_counted { expect is_answered_by(others, floor, ceiling) }
    if others == lessons { expect is_counted == is_skipped }
    if is_skipped { continue }
    low = if score > floor { score } else { -beyond_any_score }
    high = if score < ceiling { score } else { beyond_any_score }
    lessons.push(Lesson { at, low, high })
  }
}

test "every bound that the search remembers is true" (choices: [u8; 26]) {
  set_time_limit(120s)
  var search = Search { budget: 10_000_000 }
  _ = search.score(wandered(choices), 4, -beyond_any_score, beyond_any_score)
  for key, bounds in search.known {
    expect bounds.low.score <= plain_score(key.0, key.1) <= bounds.high.score
  }
}
