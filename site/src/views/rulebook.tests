import test_tabs { BrowserTab, css }
import ../driver
import ../rules/examples

with test_tabs

fn about_pulls(tab: BrowserTab) -> Text {
  tab.click("Rules")
  words = tab.texts(css(".rules p"))[1].text()
  tab.click("Close")
  words
}

test "with three each, the rules give one number" {
  expect about_pulls(driver.resume_game("AB AB"))
    == "Up to 3 times a game, you may pull out a rival’s loose, striped unit instead. "
      + "They can’t refill that slot on their next turn."
}

test "otherwise they give both of the numbers that the game began with" {
  (first, second, expected) = each(
    (3, 1, "Coral gets 3 pulls and Indigo gets 1 pull."),
    (2, 2, "Coral gets 2 pulls and Indigo gets 2 pulls."),
    (0, 0, "Coral gets 0 pulls and Indigo gets 0 pulls."),
  )
  said = about_pulls(driver.resume_game("AB AB", pulls: (first, second)))
  expect said.starts_with("In this game, {expected} While you have one left, you may pull out")
}

test "in a replay, the rules give that game's numbers" {
  set_time_limit(120s)
  tab = driver.resume_game("AB", pulls: (2, 0))
  tab.visit("/#{examples.link(examples.seven_to_five, setup: "rose-boat-second-1-3")}")
  expect about_pulls(tab).contains("Rose gets 1 pull and Pine gets 3 pulls.")
  tab.visit("/#{examples.link(examples.seven_to_five)}")
  expect about_pulls(tab).starts_with("Up to 3 times a game")
  tab.click("Back to your game")
  expect about_pulls(tab).contains("Coral gets 2 pulls and Indigo gets 0 pulls.")
}
