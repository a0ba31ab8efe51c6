fn area(spots: [Spot]) -> F64 {
  var doubled = 0.0
  for i, from in spots {
    to = spots[(i + 1) % spots.size]
    doubled += from.x * to.y - from.y * to.x
  }

  doubled.abs() / 2.0
}

test "the units tile the disc, and none is too small to press" {
  shares = ball.units.map(unit => area(outline(solid.diamond(unit))) / (pi * radius * radius))
  expect shares.sum().is_near(1.0, 0.002)
  expect shares.all(share => share > 0.012)
}

test "every unit can be picked, right out to its corners" {
  unit = each(0..30)
  for corner in solid.diamond(unit) {
    expect unit_at(project(solid.middle(unit).toward(corner, 0.45))) == unit
  }

  for facet in solid.facets_of(unit) {
    expect unit_at(project(solid.middle(unit).toward(facet.peak, 0.99))) == unit
  }
}
