import test_tabs { css, role, wait }
import ../driver { headline, look_at, on_ball, on_map, open_game, painted, play, the_ball, the_map }
import ../shape/space { Spot }

with test_tabs

test "pointing at a unit says what it waits for, and how its two points stand" {
  tab = open_game()
  play(tab, "AB AC AD")
  driver.point_to(tab, the_map, on_map("AB"))
  expect tab.texts(css(".prospects")) == ["It locks once BF is in."]
  expect tab.is_visible(role(:img, "A: 2 Coral, 1 Indigo"))
  expect tab.is_visible(role(:img, "B: 1 Coral, 0 Indigo"))
  expect (tab.count(css(".tally .first")), tab.count(css(".tally .second"))) == (3, 1)
  expect tab.is_enabled("Pull out AB")
}

test "each forbidden move is given its reason" {
  (moves, reason) = each(
    ("AB AC BF AB", "Locked for good"),
    ("AB AC AB", "Only a rival can pull it"),
    ("AB AB AB", "Barred for this turn"),
    ("AB AB KL KL AB AB KL KL", "No pulls left"),
  )
  tab = driver.resume_game(moves[..moves.size - 2])
  play(tab, moves[moves.size - 2..])
  expect tab.is_disabled(reason)
}

test "a unit on the far side can be picked from the list, and turned away again" {
  tab = open_game()
  tab.type("Unit to inspect", "KL: empty")
  tab.double_click("Insert KL")
  wait(1s)
  expect look_at(tab, the_ball, Spot {}) == :coral
  tab.click("Turn over")
  wait(1s)
  driver.point_to(tab, the_ball, Spot {})
  expect tab.is_enabled("Insert AD")
}

test "a finger's first tap inspects, and its second plays" {
  (target, spot) = each((the_ball, on_ball("AB")), (the_map, on_map("AB")))
  tab = open_game()
  (x, y) = driver.pixel(tab, target, spot)
  for expected in ["Coral to play", "Indigo to play"] {
    tab.finger_down(target, x, y)
    tab.finger_up()
    expect headline(tab) == expected and tab.value("Unit to inspect") == "AB"
  }
}

test "the keyboard alone can turn the ball and play" {
  (key, expected) = each(("up", "BC"), ("right", "BF"), ("down", "AF"), ("left", "AC"))
  tab = open_game()
  tab.type("Unit to inspect", "AB: empty")
  wait(1s)
  tab.press_in(the_ball, key)
  tab.press("enter")
  wait(1s)
  expect painted(tab, :coral) == expected and tab.value("Unit to inspect") == expected
  expect look_at(tab, the_ball, Spot {}) == :coral
}
