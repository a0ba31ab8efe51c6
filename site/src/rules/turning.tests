import ./examples { played, wandered }

expect Set.of(sources).size == 60
expect sources[0] == ball.units

test "a turn keeps every flap in its pocket" {
  from = sources[each(0..turn_count)]
  for a in ball.units {
    expect ball.units.all(b => ball.tucks_into(a, b) == ball.tucks_into(from[a], from[b]))
  }
}

test "all thirty openings are one position" {
  opening = played("").after(each(0..unit_count))
  expect standard(opening) == played("AB")
}

test "a standard form can be turned back" (choices: [u8; 18], turn: Turn) {
  start = turned(wandered(choices), turn)
  expect turned(standard(start), turn_back_to(start)) == start
}

test "mirror images are told apart" {
  // AC tucks into AB, and AB tucks into AF.
  expect standard(played("AB AC")) != standard(played("AB AF"))
}

test "the rules don't notice a turn" (choices: [u8; 18], turn: Turn) {
  start = wandered(choices)
  other = turned(start, turn)
  expect other.score(:first) == start.score(:first)
  expect other.moves().size == start.moves().size
  for move in other.moves() {
    expect other.after(move) == turned(start.after(sources[turn][move]), turn)
  }
}
