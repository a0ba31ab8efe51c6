import test_tabs { BrowserTab, css, wait }
import ../driver { look_at, on_ball, resume_game, the_ball, the_map }
import ../rules/examples { unit }
import ../shape/space { Vector }

with test_tabs

fn drawn_at(target: Str, place: Vector) -> Spot {
  if target == the_map { flat.project(place) } else { solid.project(camera.opening_pose, place) }
}

fn blueness(tab: BrowserTab, target: Str, place: Vector) -> Int {
  (x, y) = driver.pixel(tab, target, drawn_at(target, place))
  tab.color_at(target, x, y).b
}

test "a loose unit is striped, and a locked one is plain" {
  target = each(the_ball, the_map)
  (moves, is_striped) = each(("AB AC", true), ("AB AC BF", false))
  tab = resume_game(moves)
  [facet, _] = solid.facets_of(unit("AB"))
  fold = facet.foot.toward(facet.toe, 0.5)
  on_stripe = blueness(tab, target, fold.toward(facet.peak, 0.3))
  beside_it = blueness(tab, target, fold.toward(facet.peak, 0.2))
  expect (on_stripe > beside_it + 25) == is_striped
}

test "a flap lies on the slot that it holds, in its own unit's color" {
  target = each(the_ball, the_map)
  tab = resume_game("KL AC")
  looks = solid.facets_of(unit("AB")).map(facet => {
    corners = facet.flap()
    look_at(tab, target, drawn_at(target, (corners[0] + corners[1] + corners[2]) / 3.0))
  })

  expect looks == [:indigo, :blank]
}

test "a point's badge takes its claimant's color, and so does the rim for L" {
  tab = resume_game("AB GL AC HL AD IL")
  beside_letter = Spot { x: 0.033 }
  expect look_at(tab, the_ball, drawn_at(the_ball, solid.places[0]) + beside_letter) == :coral
  expect look_at(tab, the_ball, drawn_at(the_ball, solid.places[3]) + beside_letter) == :blank
  expect look_at(tab, the_map, Spot { x: 0.9 }) == :indigo
}

test "a claimed point gets its gold rim only when three of its units are locked" {
  (moves, is_sealed) = each(("AB BF AC BC AD CD", false), ("AB BF AC BC AD CD AE", true))
  tab = resume_game(moves)
  expect tab.texts(css(".first .point")) == ["A"]
  expect tab.count(css(".point.sealed")) == Int(is_sealed)
  for (target, radius) in [(the_ball, solid.badge_radius), (the_map, flat.badge_radius)] {
    rim = drawn_at(target, solid.places[0]) + Spot { x: radius * 0.87 }
    (x, y) = driver.pixel(tab, target, rim)
    color = tab.color_at(target, x, y)
    expect color.g > 180 and (color.b < 130) == is_sealed
  }
}

test "a flick sets the ball coasting" {
  tab = resume_game("AC")
  tab.set_frame_rate(60)
  driver.point_to(tab, the_ball, Spot {})
  tab.pointer_down()
  for step in 1..=3 {
    wait(10ms)
    driver.point_to(tab, the_ball, Spot { x: 0.06 * F64(step) })
  }

  tab.pointer_up()
  expect look_at(tab, the_ball, on_ball("AC")) == :coral
  wait(700ms)
  expect look_at(tab, the_ball, on_ball("AC")) == :blank
}

test "the ball turns to show the computer's move on the far side, unless it's being held" {
  (is_held, in_front) = each((false, "KL"), (true, "AE"))
  tab = resume_game(examples.one_slot_left, against: "boat")
  driver.point_to(tab, the_ball, Spot {})
  if is_held { tab.pointer_down() }
  wait(3s)
  expect driver.headline(tab) == "You win, 7 to 5"
  expect tab.value("Unit to inspect") == in_front
}

const the_page = css("html")

fn press_at(tab: BrowserTab, x: F64, y: F64, is_finger: Bool) {
  if is_finger {
    driver.tap_pixel(tab, the_page, x, y)
  } else {
    tab.point_at(the_page, x, y)
    tab.pointer_down()
    tab.pointer_up()
  }
}

test "no button that uncovers the game plays a move when it's pressed twice" {
  set_time_limit(120s)

  // In each of these windows, the button lies over an empty slot of the ball or the map.
  (opener, button, width, height) = each(
    ("Rules", "Close", 1280, 800),
    ("New game", "Start over", 900, 700),
    ("New game", "Back to your game", 700, 600),
    ("New game", "Back to your game", 700, 1000),
  )
  is_finger = each(false, true)
  tab = resume_game("AB KL")
  tab.resize(width, height)

  // Press it once, to see where it is and what it leads to.
  tab.click(opener)
  wait(1s)
  tab.hover(button)
  box = tab.bounding_box(button)
  (x, y) = (box.x + box.width / 2.0, box.y + box.height / 2.0)
  tab.click(button)
  wait(1s)
  expected = driver.report(tab)
  tab.store(:local, "game", driver.saved_game("AB KL"))

  // After one tap on that slot, a stray one would be its second.
  if is_finger { press_at(tab, x, y, is_finger) }
  tab.click(opener)
  wait(1s)
  if is_finger {
    tab.tap(button)
    press_at(tab, x, y, is_finger)
  } else {
    tab.double_click(button)
  }

  wait(1s)
  expect driver.report(tab) == expected
  press_at(tab, x, y, is_finger)
  expect driver.report(tab).starts_with("Coral inserted")
}
