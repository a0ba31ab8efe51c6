import test_tabs { BrowserTab, css, wait }
import ./driver {
  headline, look_at, on_ball, open_game, painted, play_on_ball, play_on_map, point_to, the_ball,
}
import ./rules/examples
import ./shape/space { Spot }

with test_tabs

test "two people insert units, claim a point, and lose it to a pull" {
  tab = open_game()
  play_on_ball(tab, "AB AE AC AF AD")
  expect ["AB", "AE", "AD"].map(name => look_at(tab, the_ball, on_ball(name)))
    == [:coral, :indigo, :coral]
  expect tab.texts(css(".total")) == ["1", "0"]
  expect tab.texts(css(".player.first .point")) == ["A"]
  expect headline(tab) == "Indigo to play"

  play_on_ball(tab, "AC")
  expect look_at(tab, the_ball, on_ball("AC")) == :blank
  expect tab.texts(css(".total")) == ["0", "0"]
  expect tab.texts(css(".pulls")) == ["3 pulls left", "2 pulls left"]
  expect (tab.count(css(".first .spent")), tab.count(css(".second .spent"))) == (0, 1)
}

// Picks a unit from the inspector's list, and presses the button under it.
fn play_from_list(tab: BrowserTab, name: Str) {
  option = tab.texts(css("option")).first_where(it => it.starts_with(name)) else panic("no unit")
  tab.type("Unit to inspect", option)
  tab.click(css(".inspector button"))
  wait(600ms)
}

test "the example in README.md runs as shown, and both of its links open" {
  set_time_limit(180s)
  tab = open_game()
  tab.set_reduced_motion(true)
  for (name, said) in [
    ("AB", "Coral inserted AB."),
    ("AC", "Indigo inserted AC."),
    ("BF", "Coral inserted BF, which locked AB."),
    ("BF", "Indigo pulled out BF."),
    ("AD", "Coral inserted AD."),
    ("KL", "Indigo inserted KL."),
    ("AE", "Coral inserted AE, which claimed point A."),
  ] {
    play_from_list(tab, name)
    expect driver.report(tab) == said
  }

  for name in driver.empty_slots(tab) { play_from_list(tab, name) }
  expect headline(tab) == "Coral wins, 8 to 4"
  tab.click("See how to fold it")
  expect tab.is_visible("Fold this ball") and tab.is_enabled("Print")

  moves = "AB-AC-BF-BF-AD-KL-AE-AF-BC-BF-BG-BK-CD-CG-CH-DE-DH-DI-EF-EI-EJ-FJ-FK-GH-GK-GL-HI-HL-IJ-IL-JK-JL"
  tab.visit("/#coral-friend-first-{moves}")
  expect headline(tab) == "Coral wins, 8 to 4" and tab.is_disabled("Kept")
  tab.visit("/#amber-crane-second-0-1-{moves}")
  expect headline(tab) == "Amber wins, 8 to 4" and tab.is_visible("Crane played Amber")
  expect driver.hands(tab) == [(0, 0), (1, 1)]
}

test "a double click doesn't pull the unit that it inserted" {
  tab = open_game()
  point_to(tab, the_ball, on_ball("AB"))
  tab.double_click(the_ball)
  expect headline(tab) == "Indigo to play"
}

test "a double click that closes the rules doesn't play on the map behind them" {
  tab = driver.resume_game("AB KL")
  tab.resize(1280, 800)
  tab.click("Rules")
  wait(1s)
  tab.double_click("Close")
  expect not tab.is_visible("How to play") and driver.report(tab) == "Indigo inserted KL."
}

test "a drag carries the unit under the pointer along, and plays nothing" {
  tab = open_game()
  play_on_ball(tab, "AC")
  goal = on_ball("AC") + Spot { x: 0.8 }
  tab.pointer_down()
  point_to(tab, the_ball, goal)
  wait(300ms)
  tab.pointer_up()
  expect look_at(tab, the_ball, goal) == :coral
  expect look_at(tab, the_ball, on_ball("AC")) == :blank
  expect headline(tab) == "Indigo to play"
}

test "a right click or an interrupted touch plays nothing, and the next click does" {
  tab = open_game()
  point_to(tab, the_ball, on_ball("AB"))
  tab.right_click(the_ball)
  driver.touch_at(tab, the_ball, on_ball("AB"))
  tab.cancel_touch()
  expect headline(tab) == "Coral to play"
  play_on_ball(tab, "AB")
  expect headline(tab) == "Indigo to play"
}

test "the map shows both sides, and a click on it brings that unit round" {
  tab = open_game()
  play_on_map(tab, "AB KL GH CG")
  expect (painted(tab, :coral), painted(tab, :indigo)) == ("AB GH", "CG KL")
  play_on_map(tab, "AB")
  expect look_at(tab, the_ball, Spot {}) == :coral
  expect headline(tab) == "Coral to play"
}

test "a locked unit can't be pulled" {
  tab = open_game()
  play_on_map(tab, "AB AC BF AB")
  expect painted(tab, :coral) == "AB BF"
  expect headline(tab) == "Indigo to play"
}

test "a pulled unit takes a moment to leave, unless the person prefers less motion" {
  (is_reduced, at_first) = each((false, driver.Look.coral), (true, driver.Look.blank))
  tab = driver.resume_game("AB")
  tab.set_reduced_motion(is_reduced)
  driver.click_at(tab, the_ball, on_ball("AB"))
  expect look_at(tab, the_ball, on_ball("AB") + Spot { x: 0.08 }) == at_first
  wait(1s)
  expect look_at(tab, the_ball, on_ball("AB") + Spot { x: 0.08 }) == :blank
}

test "the shortcuts work in a game, but not behind the rules or the welcome screen" {
  tab = driver.resume_game("AB KL AC")
  tab.press("u")
  expect driver.report(tab) == "Indigo inserted KL."
  tab.press("?")
  expect tab.is_visible("How to play")
  tab.press("u")
  tab.click("Close")
  tab.click("New game")
  tab.press("u")
  tab.click("Back to your game")
  expect driver.report(tab) == "Indigo inserted KL."
}

test "holding U down takes back just one move" {
  tab = driver.resume_game("AB KL AC")
  tab.key_down("u")
  tab.key_repeat("u")
  tab.key_up("u")
  expect driver.report(tab) == "Indigo inserted KL."
}

// What the page says, and the unit that's in front, after a key has repeated this many times.
fn after_holding(key: Str, repeats: Int) -> Text {
  tab = driver.resume_game(examples.six_slots_left, browser: "held for {repeats}")
  tab.type("Unit to inspect", "DE: empty")
  wait(1s)
  tab.focus(the_ball)
  tab.key_down(key)
  for _ in 0..repeats {
    wait(700ms)
    tab.key_repeat(key)
  }

  tab.key_up(key)
  wait(1s)
  if not tab.is_visible("How to play") { point_to(tab, the_ball, Spot {}) }
  tab.screen() + tab.value("Unit to inspect")
}

test "a shortcut, or a key that plays, does no more when it's held than when it's pressed" {
  set_time_limit(180s)
  key = each(commands.all.map(command => command.keys) + ["enter", "space"])
  expect after_holding(key, 1) == after_holding(key, 0)
}

test "every screen fits a small phone" {
  set_time_limit(120s)
  tab = driver.resume_game(examples.seven_to_five)
  tab.resize(340, 700)
  for (button, screen) in [
    ("Rules", ".rulebook"),
    ("Close", ".play"),
    ("See how to fold it", ".diagram"),
    ("New game", ".welcome"),
    ("Shelf", ".shelf"),
    (css(".entry .open"), ".replay"),
    ("See how to fold it", ".diagram"),
  ] {
    tab.click(button)
    expect tab.is_visible(css(screen)) and not tab.overflows_horizontally(css("html"))
  }

  tab.visit("/#coral-heron")
  expect tab.is_visible(css(".refusal")) and not tab.overflows_horizontally(css("html"))
}

test "away from the game, a narrow masthead gives up its title, and then New game" {
  tab = driver.resume_game(examples.seven_to_five)
  tab.click("Shelf")
  tab.click(css(".entry .open"))
  parts = ["Thirty Folds Make a Ball", "Back to your game", "Shelf", "Rules", "New game"]
  for (width, expected) in [(800, parts[..]), (700, parts[1..]), (400, parts[1..4])] {
    tab.resize(width, 800)
    expect parts.filter(part => tab.is_visible(part)) == expected
  }
}

test "random clicks, keys and reloads never break the page" {
  set_time_limit(120s)
  tab = driver.resume_game(each("AB KL", examples.seven_to_five), against: "boat")
  tab.set_frame_rate(2)
  tab.run_random_steps(40)
}

test "random clicks, keys and reloads never break a replay" {
  set_time_limit(120s)
  tab = driver.resume_game("AB KL")
  tab.visit("/#{examples.link(examples.six_all, setup: "rose-boat-second")}")
  tab.set_frame_rate(2)
  tab.run_random_steps(40)
}
