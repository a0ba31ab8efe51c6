import test_tabs { css }
import ../driver { report, resume_game }
import ../rules/examples

with test_tabs

test "the last move is told with all that it did" {
  (moves, expected) = each(
    ("AB", "Coral inserted AB."),
    ("AB AC BF", "Coral inserted BF, which locked AB."),
    ("AC BF AB", "Coral inserted AB, which locked itself."),
    ("AB KL AC BC AD", "Coral inserted AD, which locked AC and claimed point A."),
    ("AB KL AC GH AD AB", "Indigo pulled out AB, which freed point A."),
  )
  expect report(resume_game(moves)) == expected
}

test "the end names the winner and each side's points" {
  tab = resume_game(examples.seven_to_five)
  expect driver.headline(tab) == "Coral wins, 7 to 5"
  expect tab.texts(css(".total")) == ["7", "5"]
  expect tab.texts(css(".second .point.sealed")) == ["H", "I", "J", "K", "L"]
}
