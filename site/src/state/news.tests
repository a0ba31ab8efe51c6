import test_tabs { BrowserTab, css }
import ../driver { report, resume_game }
import ../rules/examples

with test_tabs

test "the last move is told with all that it did" {
  (moves, expected) = each(
    ("AB", "Coral inserted AB."),
    ("AB AC BF", "Coral inserted BF, which locked AB."),
    ("AC BF AB", "Coral inserted AB, which locked itself."),
    ("AB KL AC BC AD", "Coral inserted AD, which locked AC and claimed point A."),
    ("AB KL AC GH AD AB", "Indigo pulled out AB, which freed point A."),
  )
  expect report(resume_game(moves)) == expected
}

test "the end names the winner and each side's points" {
  tab = resume_game(examples.seven_to_five)
  expect driver.headline(tab) == "Coral wins, 7 to 5"
  expect tab.texts(css(".total")) == ["7", "5"]
  expect tab.texts(css(".second .point.sealed")) == ["H", "I", "J", "K", "L"]
}

test "one move can claim two points, and a pull can free them both" {
  tab = resume_game("AC KL AD GH BG IJ BK HI")
  driver.play_on_map(tab, "AB")
  expect report(tab) == "Coral inserted AB, which claimed points A and B."
  expect tab.texts(css(".total")) == ["2", "0"]
  expect tab.texts(css(".second .claims")) == ["No points yet"]
  driver.play_on_map(tab, "AB")
  expect report(tab) == "Indigo pulled out AB, which freed points A and B."
  expect tab.texts(css(".claims")) == ["No points yet", "No points yet"]
  expect tab.texts(css(".prospects")) == ["Nothing can go back in here until next turn."]
}

// The headline and the heads of both cards, once the diagram is seen to begin with that headline.
fn result_and_cards(tab: BrowserTab) -> (Text, Text, Text) {
  [result, first, second] = tab.texts(css(".news h2, .player h3")) else panic("no scores")
  tab.click("See how to fold it")
  expect tab.texts(css(".diagram header p"))[0].starts_with("{result}. Here’s")
  (result, first, second)
}

test "a game against the computer has You and its name, and a replay of it goes by the papers" {
  set_time_limit(120s)
  (seat, in_play, in_replay) = each(
    (
      "first",
      ("You win, 7 to 5", "You Coral", "Dragon Indigo"),
      ("Coral wins, 7 to 5", "Coral", "Indigo Dragon"),
    ),
    (
      "second",
      ("Dragon wins, 7 to 5", "Dragon Coral", "You Indigo"),
      ("Coral wins, 7 to 5", "Coral Dragon", "Indigo"),
    ),
  )
  tab = resume_game(examples.seven_to_five, against: "dragon", seat: seat)
  expect result_and_cards(tab) == in_play
  tab.click("Shelf")
  tab.click(css(".entry .open"))
  expect result_and_cards(tab) == in_replay
}
