import ./examples { seven_to_five, units }
import ./position { three_each }

test "a game stops at its first forbidden move" {
  expect Game(three_each, units("AB AC BF AB KL")).moves == units("AB AC BF")
}

test "whoever has more points on the finished ball wins" {
  moves = units(seven_to_five)
  expect Game(three_each, moves).outcome() == Outcome.won(:first)
  expect ball.points.filter(point => Game(three_each, moves).now.claimant(point) == :first)
    == [0, 1, 2, 3, 4, 5, 6]
  expect Game(three_each, moves.reversed()).outcome() == Outcome.won(:second)
  expect Game(three_each, moves[..29]).outcome() is none
}

test "a game in which every pull is spent takes all 42 moves" {
  game = Game(three_each, units(examples.one_slot_left + " KL"))
  expect opening(three_each).longest_finish() == 42
  expect game.moves.size == 42 and game.outcome() == Outcome.won(:first)
}

test "answering each unit with its opposite draws" {
  moves =
    "AB IL AC JL AD KL AE GL AF HL BC IJ CD JK DE GK EF GH BF HI BG EI CG EJ CH FJ DH FK DI BK"
  expect Game(three_each, units(moves)).outcome() == Outcome.drawn
}

test "taking back a player's move takes back the answer to it too" {
  game = Game(three_each, units("AB KL AC"))
  expect game.before_last_move_by(:first) == units("AB KL")
  expect game.before_last_move_by(:second) == units("AB")
  expect Game(three_each, units("AB")).before_last_move_by(:second) is none
}

test "a sealed point never changes hands" (choices: [u8; 42], moves_in: u8) {
  middle = examples.wandered(choices[..15 + Int(moves_in) % 25])
  end = examples.wandered(choices)
  for point in ball.points {
    if middle.is_sealed(point) { expect end.claimant(point) == middle.claimant(point) }
  }
}

test "a game stops at a pull that its player wasn't given" {
  moves = units("AB AB KL KL AB GH GH")
  for (first, second, kept) in [(3, 0, 1), (3, 1, 3), (0, 2, 6), (1, 2, 7)] {
    expect Game(Allowance { first, second }, moves).moves == moves[..kept]
  }
}

test "whatever is tried, each player has what they were given, less the units that they took out" (
  allowance: Allowance,
  tries: [u8; 120],
) {
  var game = Game(allowance, []), taken_out = [0, 0]
  for choice in tries {
    next = Game(allowance, game.moves + [Int(choice) % 30])
    rival = game.now.mover.rival()
    if next.now.units_of(rival) < game.now.units_of(rival) { taken_out[Int(game.now.mover)] += 1 }
    game = next
    expect game.now.pulls_left(:first) == allowance.first - taken_out[0]
    expect game.now.pulls_left(:second) == allowance.second - taken_out[1]
  }
}

test "whatever the pulls, a game ends with fifteen units each" (
  allowance: Allowance,
  choices: [u8; 42],
) {
  game = Game(allowance, examples.whole_game(choices, allowance: allowance))
  expect Player.all.map(player => game.now.units_of(player)) == [15, 15]
  expect game.moves.size <= 30 + 2 * (allowance.first + allowance.second)
}
