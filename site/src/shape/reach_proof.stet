// The lemmas which say that the arrow keys reach every unit. They hold whatever the floats come to.
part of solid

// How many steps it takes from each unit to each other.
const steps: List<List<Int>> = ball.units.map(steps_from)

fn steps_from(start: Unit) -> List<Int> {
  var found = ball.units.map(unit => if unit == start { 0 } else { ball.unit_count })
  for _ in ball.units {
    for unit in ball.units {
      for other in touching[unit] { found[other] = min(found[other], found[unit] + 1) }
    }
  }

  found
}

// However the ball is held at each press, five presses at most lead from any unit to any other.
pub proof fn some_arrow_leads_nearer(pose: Pose, unit: Unit, goal: Unit) {
  claim 0 <= steps[goal][unit] <= 5 and (steps[goal][unit] == 0) == (unit == goal)
  claim unit == goal or any arrow: Arrow {
    steps[goal][unit_beside(pose, unit, arrow)] < steps[goal][unit]
  }

  dealt = deal_arrows(pose, unit)
  prove unit == goal or any other in touching[unit] { steps[goal][other] < steps[goal][unit] }
  prove every other in touching[unit] { ball.touches(unit, other) and dealt.has(other) }
  prove unit_beside(pose, unit, :right) == dealt[0] and unit_beside(pose, unit, :up) == dealt[1]
  prove unit_beside(pose, unit, :left) == dealt[2] and unit_beside(pose, unit, :down) == dealt[3]
}
