import random
import ../rules/turning

fn held(rolls: [(i8, i8)]) -> Pose {
  var pose = Pose {}
  for (x, y) in rolls { pose = pose.rolled(Spot { x: F64(x), y: F64(y) } / 10.0) }
  pose
}

test "every facet is half of the same diamond, and faces outward" {
  facet = facets[each(0..60)]
  expect (facet.foot - facet.peak).length().is_near(0.7007, 0.0001)
  expect (facet.toe - facet.peak).length().is_near(0.7007, 0.0001)
  expect (facet.foot - facet.toe).length().is_near(1.0515, 0.0001)
  expect facet.outward().dot(facet.peak) > 0.0
}

test "the flaps that are drawn on a unit are those that lock it" {
  unit = each(0..30)
  (one, other) = ball.holders[unit]
  expect facets.filter(facet => facet.unit == unit).map(facet => facet.holder) == [one, other]
}

test "each of the sixty turns moves the drawn ball rigidly, and doesn't mirror it" {
  turn = each(0..turning.turn_count)
  [a, b, c] = [0, 1, 2].map(point => places[turning.point_sources[turn][point]]) else panic("three")
  expect a.cross(b).dot(c).is_near(places[0].cross(places[1]).dot(places[2]), 1e-9)
  for unit, source in turning.sources[turn] {
    for point, corner in [a, b, c] {
      expect middle(source).dot(corner).is_near(middle(unit).dot(places[point]), 1e-9)
    }
  }
}

test "however the ball is held, any unit can be brought round and picked" (rolls: [(i8, i8)]) {
  pose = held(rolls)
  for unit in ball.units { expect unit_at(pose.facing(middle(unit)), Spot {}) == unit }
}

test "no roll, however wild or slight, loses the ball" (rolls: [(F64, F64)], unit: Unit) {
  var pose = Pose {}
  for (x, y) in rolls { pose = pose.rolled(Spot { x, y }) }
  expect unit_at(pose.facing(middle(unit)), Spot {}) == unit
}

// This roll once left the ball with no pose at all.
expect Pose {}.rolled(Spot { y: -13880923994844488.0 }) == Pose {}

test "a long spell of dragging doesn't skew the ball" (seed: u64) {
  var rng = random.new(seed), pose = Pose {}
  for _ in 0..10_000 {
    pose = pose.rolled(Spot { x: rng.float() - 0.4, y: rng.float() - 0.4 })
  }

  expect pose.right.cross(pose.up).dot(pose.front).is_near(1.0, 1e-12)
  for place in places { expect pose.see(place).length().is_near(1.0, 1e-12) }
}

test "a unit that's straight behind can be brought round" {
  unit = each(0..30)
  away = Pose {}.facing(middle(unit) * -1.0)
  expect unit_at(away, Spot {}) != unit
  expect unit_at(away.facing(middle(unit)), Spot {}) == unit
}

test "the near side follows a roll" {
  moved = project(Pose {}.rolled(Spot { x: 0.3, y: 0.4 }), places[0])
  expect moved.x.is_near(0.236, 0.001) and moved.y.is_near(0.314, 0.001)
}

test "neither a badge nor the background is a unit" {
  expect unit_at(Pose {}, Spot { x: 0.02 }) is none
  expect unit_at(Pose {}, Spot { x: 0.9, y: 0.9 }) is none
}

fn count_reachable(start: Pose) -> Int {
  var reached: List<(Unit, Pose)> = [(0, start.facing(middle(0)))], done = 0
  while done < reached.size {
    (unit, pose) = reached[done]
    for arrow in Arrow.all {
      next = unit_beside(pose, unit, arrow)
      expect next != unit
      if not reached.any(it => it.0 == next) { reached.push((next, pose.facing(middle(next)))) }
    }

    done += 1
  }

  reached.size
}

test "however the ball is held, steps in four directions reach every unit" (rolls: [(i8, i8); 2]) {
  expect count_reachable(held(rolls)) == 30
}

// From this pose, the arrows once stepped over a unit.
expect count_reachable(held([(-81, -4), (-81, -5)])) == 30

test "each arrow leads to a different unit, which lies its way" (rolls: [(i8, i8); 2], unit: Unit) {
  pose = held(rolls).facing(middle(unit))
  beside = Arrow.all.map(arrow => unit_beside(pose, unit, arrow))
  [right, up, left, down] =
    beside.map(next => project(pose, middle(next))) else panic("four arrows")
  expect Set.of(beside).size == 4
  expect right.x > 0.2 and up.y < -0.2 and left.x < -0.2 and down.y > 0.2
}
