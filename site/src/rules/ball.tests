fn names(some_units: [Unit]) -> Text { some_units.map(unit_name).join(" ") }

expect names(units_at[0]) == "AB AC AD AE AF"
expect names(units_at[6]) == "CG BG GK GL GH"
expect unit_named("KL") == 29
expect unit_named("AL") is none

test "AB is held by the flaps of AC and BF" {
  expect names([holders[0].0, holders[0].1]) == "AC BF"
}

test "a unit has two flaps and two pockets, which meet four different neighbors" {
  unit = each(0..unit_count)
  expect units.count(other => tucks_into(unit, other)) == 2
  expect units.count(other => tucks_into(other, unit)) == 2
  expect not units.any(other => tucks_into(unit, other) and tucks_into(other, unit))
}

test "the units chase each other in threes, which make twenty peaks" {
  var chases = 0
  for a in units {
    for b in units {
      chases += units.count(c => tucks_into(a, b) and tucks_into(b, c) and tucks_into(c, a))
    }
  }

  expect chases == 20 * 3
}
