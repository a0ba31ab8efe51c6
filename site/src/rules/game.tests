import ./examples { seven_to_five, units }

test "a game stops at its first forbidden move" {
  expect Game(units("AB AC BF AB KL")).moves == units("AB AC BF")
}

test "whoever has more points on the finished ball wins" {
  moves = units(seven_to_five)
  expect Game(moves).outcome() == Outcome.won(:first)
  expect ball.points.filter(point => Game(moves).now.claimant(point) == :first)
    == [0, 1, 2, 3, 4, 5, 6]
  expect Game(moves.reversed()).outcome() == Outcome.won(:second)
  expect Game(moves[..29]).outcome() is none
}

test "a game in which every pull is spent takes all 42 moves" {
  game = Game(units(examples.one_slot_left + " KL"))
  expect Position {}.longest_finish() == 42
  expect game.moves.size == 42 and game.outcome() == Outcome.won(:first)
}

test "answering each unit with its opposite draws" {
  moves =
    "AB IL AC JL AD KL AE GL AF HL BC IJ CD JK DE GK EF GH BF HI BG EI CG EJ CH FJ DH FK DI BK"
  expect Game(units(moves)).outcome() == Outcome.drawn
}

test "taking back a player's move takes back the answer to it too" {
  game = Game(units("AB KL AC"))
  expect game.before_last_move_by(:first) == units("AB KL")
  expect game.before_last_move_by(:second) == units("AB")
  expect Game(units("AB")).before_last_move_by(:second) is none
}

test "a sealed point never changes hands" (choices: [u8; 42], moves_in: u8) {
  middle = examples.wandered(choices[..15 + Int(moves_in) % 25])
  end = examples.wandered(choices)
  for point in ball.points {
    if middle.is_sealed(point) { expect end.claimant(point) == middle.claimant(point) }
  }
}
