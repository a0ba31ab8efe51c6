import ../rules/ball
import ../rules/examples { played, wandered }
import ./estimate { point_worth }

// Tries every line, with no pruning, no memory and no turning.
fn plain_score(at: Position, depth: Int) -> Int {
  if at.is_complete() {
    return point_worth * (at.score(at.mover) - at.score(at.mover.rival()))
  }

  if depth == 0 { return estimate(at) }
  at.moves().map(move => -plain_score(at.after(move), depth - 1)).max() else panic("no move")
}

fn to_depth(most_depth: Int) -> Effort { Effort { most_depth, budget: 10_000_000 } }

fn expect_plain_answer(start: Position, depth: Int, slack: Int) {
  found = evaluate(start, Effort { ..to_depth(depth), slack })
  expect found.score == plain_score(start, depth)
  expect found.good_moves(start) == start.moves().filter(move => {
    -plain_score(start.after(move), depth - 1) >= found.score - slack
  })
}

test "it agrees with a plain search in the middle of a game" (choices: [u8; 28], is_strict: Bool) {
  expect_plain_answer(wandered(choices), 4, if is_strict { 0 } else { 20 })
}

test "it agrees with a plain search where turned copies abound" {
  expect_plain_answer(played(each("", "AB", "AB IL")), 4, 0)
}

test "a search that calls itself exact has the true final lead" (choices: [u8; 36]) {
  start = wandered(choices)
  found = evaluate(start, to_depth(42))
  expect found.is_exact and found.score == plain_score(start, 99)
}

test "a search that's cut short gives the answer of its last whole round" {
  start = played("AB KL AC")
  found = evaluate(start, Effort { most_depth: 42, budget: 3000 })
  expect not found.is_exact and 2 <= found.depth <= 4
  expect found.score == plain_score(start, found.depth)
}

test "turned copies are recognized" {
  expect distinct_replies(played("")).size == 1
  expect evaluate(played(""), to_depth(1)).good_moves(played("")) == ball.units

  // A half turn about AB pairs off 28 of the slots. That leaves the opposite slot, and the pull.
  expect distinct_replies(played("AB")).size == 16
  expect evaluate(played(""), to_depth(4)).copies_recognized == 14
}

test "every bound that the search remembers is true" (choices: [u8; 26]) {
  set_time_limit(120s)
  var search = Search { budget: 10_000_000 }
  _ = search.score(wandered(choices), 4, -beyond_any_score, beyond_any_score)
  for key, bounds in search.known {
    expect bounds.low <= plain_score(key.0, key.1) <= bounds.high
  }
}
