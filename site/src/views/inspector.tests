import test_tabs { BrowserTab, css, role, wait }
import ../driver {
  headline, in_front, look_at, on_ball, on_map, open_game, painted, play_on_map, the_ball, the_map,
}
import ../rules/examples
import ../shape/space { Spot }

with test_tabs

test "pointing at a unit says what it waits for, and how its two points stand" {
  tab = open_game()
  play_on_map(tab, "AB AC AD")
  driver.point_to(tab, the_map, on_map("AB"))
  expect tab.texts(css(".prospects")) == ["It locks once BF is in."]
  expect tab.is_visible(role(:img, "A: 2 Coral, 1 Indigo"))
  expect tab.is_visible(role(:img, "B: 1 Coral, 0 Indigo"))
  expect (tab.count(css(".tally .first")), tab.count(css(".tally .second"))) == (3, 1)
  expect tab.is_enabled("Pull out AB")
}

test "the inspector says what a slot or a unit still needs to lock" {
  (moves, expected) = each(
    ("", "A unit here would lock once AC and BF are in."),
    ("AC", "A unit here would lock once BF is in."),
    ("AC BF", "Both flaps are waiting, so a unit here locks at once."),
    ("AC BF AB", "It can never be pulled out."),
  )
  tab = driver.resume_game(moves)
  driver.point_to(tab, the_map, on_map("AB"))
  expect tab.texts(css(".prospects")) == [expected]
}

test "each forbidden move is given its reason" {
  (moves, forbidden, reason) = each(
    ("AB AC BF", "AB", "Locked for good"),
    ("AB AC", "AB", "Only a rival can pull it"),
    ("AB AB", "AB", "Barred for this turn"),
    ("AB AB KL KL AB AB KL", "KL", "No pulls left"),
  )
  tab = driver.resume_game(moves)
  play_on_map(tab, forbidden)
  expect tab.is_disabled(reason)
}

test "a unit on the far side can be picked from the list, and turned away again" {
  tab = open_game()
  tab.type("Unit to inspect", "KL: empty")
  tab.double_click("Insert KL")
  wait(1s)
  expect look_at(tab, the_ball, Spot {}) == :coral
  tab.click("Turn over")
  wait(1s)
  driver.point_to(tab, the_ball, Spot {})
  expect tab.is_enabled("Insert AD")
}

test "a finger's first tap inspects, and its second plays" {
  (target, spot) = each((the_ball, on_ball("AB")), (the_map, on_map("AB")))
  tab = open_game()
  for expected in ["Coral to play", "Indigo to play"] {
    driver.tap_at(tab, target, spot)
    expect headline(tab) == expected and tab.value("Unit to inspect") == "AB"
  }
}

test "the keyboard alone can turn the ball and play" {
  (key, expected) = each(("up", "BC"), ("right", "BF"), ("down", "AF"), ("left", "AC"))
  tab = open_game()
  tab.type("Unit to inspect", "AB: empty")
  wait(1s)
  tab.press_in(the_ball, key)
  tab.press("enter")
  wait(1s)
  expect painted(tab, :coral) == expected and tab.value("Unit to inspect") == expected
  expect look_at(tab, the_ball, Spot {}) == :coral
}

test "the list brings each of the thirty to the front, even on a finished ball" {
  set_time_limit(120s)
  tab = driver.resume_game(each("AB KL KL", examples.seven_to_five))
  tab.set_reduced_motion(true)
  options = tab.texts(css("option"))[1..].list()
  expect options.map(option => ball.unit_named(option[..2])) == ball.units.map(unit => some(unit))
  for option in options {
    tab.type("Unit to inspect", option)
    wait(300ms)
    expect in_front(tab) == option[..2]
  }
}

test "the map brings each of the thirty to the front" {
  set_time_limit(120s)
  tab = driver.resume_game(examples.seven_to_five)
  tab.set_reduced_motion(true)
  for name in ball.units.map(ball.unit_name) {
    driver.click_at(tab, the_map, on_map(name))
    wait(300ms)
    expect in_front(tab) == name
  }
}

test "a unit that's chosen while the ball is still turning comes to the front" {
  tab = open_game()
  tab.click("Turn over")
  wait(300ms)
  tab.type("Unit to inspect", "GH: empty")
  wait(300ms)
  tab.type("Unit to inspect", "EF: empty")
  wait(1s)
  expect in_front(tab) == "EF"
}
