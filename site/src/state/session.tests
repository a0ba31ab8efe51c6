import test_tabs { css }
import ../driver { headline, open_game, painted }

with test_tabs

test "a game outlasts a reload, and Undo takes it back a move at a time" {
  tab = open_game()
  expect tab.is_disabled("Undo")
  driver.play_on_map(tab, "AB KL KL")
  tab.reload()
  expect (painted(tab, :coral), painted(tab, :indigo)) == ("AB", "")
  tab.click("Undo")
  expect (painted(tab, :coral), painted(tab, :indigo)) == ("AB", "KL")
  expect tab.texts(css(".pulls")) == ["3 pulls left", "3 pulls left"]
}

test "a new game's choices change nothing until it's started" {
  tab = open_game()
  driver.play_on_map(tab, "AB")
  for (button, expected) in [
    ("Back to your game", "Indigo to play"), ("Start over", "Rose to play"),
  ] {
    tab.click("New game")
    tab.click("Rose & Pine")
    tab.click(button)
    expect headline(tab) == expected
  }
}
