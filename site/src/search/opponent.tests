import ../rules/game { Game }
import ../rules/position { Allowance, Player }

// How many points `strong` takes from `weak`, when it sits in `seat`.
fn points_taken(strong: Opponent, weak: Opponent, seat: Player) -> Int {
  var now = position.opening(position.three_each)
  while not now.is_complete() {
    effort = effort_of(if now.mover == seat { strong } else { weak }) else panic("not a computer")
    moves = search.evaluate(now, Effort { ..effort, budget: 30_000 }).good_moves(now)
    now = now.after(moves[moves.size / 2])
  }

  now.score(seat)
}

test "each opponent outscores the one below it, over a game from each seat" {
  (strong, weak) = each((Opponent.crane, Opponent.boat), (Opponent.dragon, Opponent.crane))
  expect points_taken(strong, weak, :first) + points_taken(strong, weak, :second) > 12
}

test "with any pulls, each opponent plays a whole game against itself, and keeps to them" {
  set_time_limit(120s)
  allowance = Allowance { first: each(0..=3), second: each(0..=3) }
  effort = effort_of(each(Opponent.boat, Opponent.crane, Opponent.dragon)) else panic("a friend")
  var played = Game(allowance, []), made = [0, 0]
  while not played.now.is_complete() {
    moves = search.evaluate(played.now, Effort { ..effort, budget: 2000 }).good_moves(played.now)

    // Of the good moves, it pulls if it can.
    pull = moves.first_where(move => played.now.slots[move].is_filled())
    made[Int(played.now.mover)] += Int(pull is not none)
    expect made[0] <= allowance.first and made[1] <= allowance.second
    played = Game(allowance, played.moves + [pull else moves[0]])
  }

  expect played.moves.size == 30 + 2 * (made[0] + made[1])
}
