fn names(some_units: [Unit]) -> Text { some_units.map(unit_name).join(" ") }

expect names(units_at[0]) == "AB AC AD AE AF"
expect names(units_at[6]) == "CG BG GK GL GH"
expect unit_named("KL") == 29
expect unit_named("AL") is none

test "AB is held by the flaps of AC and BF" {
  expect names([holders[0].0, holders[0].1]) == "AC BF"
}
