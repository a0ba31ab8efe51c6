import ../rules/position { Player, Position }

// How many points `strong` takes from `weak`, when it sits in `seat`.
fn points_taken(strong: Opponent, weak: Opponent, seat: Player) -> Int {
  var now = Position {}
  while not now.is_complete() {
    effort = effort_of(if now.mover == seat { strong } else { weak }) else panic("not a computer")
    moves = search.evaluate(now, Effort { ..effort, budget: 30_000 }).good_moves(now)
    now = now.after(moves[moves.size / 2])
  }

  now.score(seat)
}

test "each opponent outscores the one below it, over a game from each seat" {
  (strong, weak) = each((Opponent.crane, Opponent.boat), (Opponent.dragon, Opponent.crane))
  expect points_taken(strong, weak, :first) + points_taken(strong, weak, :second) > 12
}
