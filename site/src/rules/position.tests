import ./examples { played, unit, wandered }

test "a unit locks when the second flap is tucked into it, whoever's that is" {
  expect played("AB AC").slots[unit("AB")] == :loose(:first)
  expect played("AB AC BF").slots[unit("AB")] == :locked(:first)
  expect played("AB AC BF").ruling(unit("AB")) == :is_locked
}

test "the neighbors that a unit tucks into don't lock it" {
  expect played("AB AF BC").ruling(unit("AB")) == :pull
}

test "a unit that goes in between two waiting flaps locks at once" {
  expect played("AC BF AB").slots[unit("AB")] == :locked(:first)
}

test "a unit stays locked when a neighbor that held it is pulled" {
  expect played("AB AC BF BF KL").ruling(unit("AB")) == :is_locked
}

test "a pull bars the slot for one turn" {
  expect played("AB AB").ruling(unit("AB")) == :is_barred
  expect played("AB AB KL").ruling(unit("AB")) == :insert
}

test "nobody pulls their own unit, or a fourth" {
  expect played("AB KL").ruling(unit("AB")) == :is_own
  spent = played("AB AB KL KL AB AB KL")
  expect spent.ruling(unit("KL")) == :no_pulls
  expect (spent.pulls_left(:first), spent.pulls_left(:second)) == (3, 0)
}

test "three alike claim a point, until one is pulled" {
  expect played("AB KL AC GH").claimant(0) is none
  expect played("AB KL AC GH AD").claimant(0) == :first
  expect played("AB KL AC GH AD").score(:first) == 1
  expect played("AB KL AC GH AD AC").score(:first) == 0
}

test "three locked alike seal a point" {
  expect not played("AB BF AC BC AD CD").is_sealed(0)
  expect played("AB BF AC BC AD CD AE").is_sealed(0)
}

test "any game ends within 42 moves, with 15 locked units each" (choices: [u8; 42]) {
  end = wandered(choices)
  expect Player.all.all(player => end.slots.count(slot => slot == :locked(player)) == 15)
  expect end.score(:first) + end.score(:second) == 12
  expect end.moves().is_empty()
}
