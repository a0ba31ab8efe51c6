import test_tabs { css, open_tab, wait }
import ../driver { look_at, shelve }
import ../rules/ball
import ../rules/examples { five_to_seven, seven_to_five, six_all }

with test_tabs

test "each entry has a picture of its own ball" {
  tab = open_tab("/")
  shelve(tab, examples.link(seven_to_five), place: 1)
  shelve(tab, examples.link(seven_to_five.words().list().reversed().join(" ")), place: 2)
  tab.click("Shelf")
  for (result, expected) in [
    ("Coral wins, 7 to 5", [driver.Look.coral, :indigo]),
    ("Indigo wins, 7 to 5", [:indigo, :coral]),
  ] {
    picture = test_tabs.in_row(result, css("canvas"))
    expect ["AB", "AE"].map(name => look_at(tab, picture, driver.on_ball(name))) == expected
  }
}

test "the keyboard alone can open an entry, and remove one" {
  tab = open_tab("/")
  shelve(tab, examples.link(six_all))
  tab.press_in("Shelf", "enter")
  tab.press_in(css(".open"), "enter")
  expect driver.move_count(tab) == "Move 38 of 38"
  tab.press_in("Shelf", "enter")
  tab.press_in(css(".open"), "tab")
  tab.press("enter")
  tab.press("escape")
  expect driver.entries(tab).size == 2
  tab.press("enter")
  tab.press_in("Remove it", "enter")
  expect driver.entries(tab) == []
}

test "a shelf of 200 games fits a phone, and its oldest can be reached and opened" {
  set_time_limit(240s)
  tab = open_tab("/")
  tab.set_frame_rate(10)
  shelve(tab, examples.link(five_to_seven, setup: "amber-dragon-second"), place: 0)
  for place in 1..200 {
    // The two choices are of the first two moves, so no two games are alike.
    var choices = [u8(0); 42]
    (choices[0], choices[1]) = (u8(place / 20), u8(place % 20))
    moves = examples.whole_game(choices).map(ball.unit_name).join(" ")
    shelve(tab, examples.link(moves), place: place)
  }

  oldest = css(".open", showing: "Dragon played Amber")
  for (width, height) in [(844, 390), (568, 320), (360, 640)] {
    tab.resize(width, height)
    tab.click("Shelf")
    expect tab.is_visible("200 finished balls, newest first")
    tab.scroll_by(css("html"), 0.0, 100_000.0)
    wait(1s)
    expect not tab.overflows_horizontally(css("html, .entry"))
    tab.tap(oldest)
    expect driver.move_count(tab) == "Move 40 of 40"
  }
}

test "pressing Remove twice doesn't answer its own question" {
  tab = open_tab("/")
  shelve(tab, examples.link(six_all))
  tab.resize(568, 320)
  tab.click("Shelf")
  asking = tab.bounding_box("Remove")
  if each(true, false) {
    tab.point_at("Remove", 15.0, 28.0)
    tab.double_click("Remove")
  } else {
    for button in ["Remove", "Remove it"] {
      box = tab.bounding_box(button)
      driver.tap_pixel(tab, button, asking.x + 15.0 - box.x, asking.y + 28.0 - box.y)
    }
  }

  // In this window, the button that agrees comes up under that very spot.
  wait(1s)
  spot = test_tabs.BoundingBox { x: asking.x + 15.0, y: asking.y + 28.0, width: 1.0, height: 1.0 }
  expect driver.entries(tab).size == 2 and tab.bounding_box("Remove it").overlaps(spot)
}

test "an entry and Remove's question give the pulls, unless they were three each" {
  set_time_limit(120s)
  tab = open_tab("/")
  alphabetical = ball.units.map(ball.unit_name).join(" ")
  for setup in ["amber-crane-first-0-0", "amber-crane-first-3-0", "amber-crane-first"] {
    tab.visit("/#{examples.link(alphabetical, setup: setup)}")
    tab.click("Keep")
  }

  tab.click("Shelf")
  usual = "Amber wins, 7 to 5 30 moves Crane played Teal"
  expect tab.texts(css(".about"))
    == [usual, "{usual} Pulls: Amber 3, Teal 0", "{usual} Pulls: Amber 0, Teal 0"]
  tab.click(css("li:first-of-type .remove"))
  expect tab.is_visible("Amber wins, 7 to 5, in 30 moves. Its replay and its diagram go with it.")
  tab.click("Cancel")
  tab.click(css("li:nth-of-type(2) .remove"))
  expect tab.is_visible(
    "Amber wins, 7 to 5, in 30 moves. Pulls: Amber 3, Teal 0. Its replay and its diagram go with it."
  )
  tab.click("Remove it")
  expect tab.texts(css(".about")) == [usual, "{usual} Pulls: Amber 0, Teal 0"]
}

// The second paper wins here, and it's the person's, but the first paper is still named first.
test "no two choices of pulls read alike, on the shelf or in Remove's question" {
  set_time_limit(180s)
  tab = open_tab("/")
  tab.resize(1280, 2400)
  moves = seven_to_five.words().list().reversed().join(" ")
  for place in 0..16 {
    numbers = if place == 15 { "" } else { "-{place / 4}-{place % 4}" }
    shelve(tab, examples.link(moves, setup: "rose-boat-second{numbers}"), place: -place)
  }

  tab.click("Shelf")
  entries = tab.texts(css(".about"))
  var questions = List<Text>()
  for place in 0..16 {
    tab.click(css("li:nth-of-type({place + 1}) .remove"))
    questions.push(tab.texts(css("dialog")).join(""))
    tab.press("escape")
  }

  for words in [entries, questions] {
    expect Set.of(words).size == 16 and not words[15].contains("Pulls")
    for place in 0..15 {
      expect words[place].contains("Pulls: Rose {place / 4}, Pine {place % 4}")
    }
  }
}
