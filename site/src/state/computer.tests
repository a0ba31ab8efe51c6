import test_tabs { css, open_tab, wait }
import ../driver { click_at, headline, on_ball, open_game, painted, the_ball }
import ../rules/examples

with test_tabs

test "the computer answers, the person can't move for it, and Undo takes back both moves" {
  tab = open_game(against: "Dragon fierce")
  click_at(tab, the_ball, on_ball("AB"))
  click_at(tab, the_ball, on_ball("AD"))
  expect headline(tab) == "Dragon is thinking…" and painted(tab, :indigo) == ""
  expect tab.is_disabled("Wait for your turn") and tab.is_disabled("Hint")
  wait(2s)
  expect headline(tab) == "Your turn"
  expect driver.report(tab).starts_with("Dragon ")
  tab.click("Undo")
  expect (painted(tab, :coral), painted(tab, :indigo)) == ("", "")
}

test "an answer is dropped if its move is undone first" {
  tab = open_game(against: "Boat gentle")
  click_at(tab, the_ball, on_ball("AB"))
  wait(900ms)
  tab.click("Undo")
  wait(3s)
  expect headline(tab) == "Your turn" and tab.is_disabled("Undo")
}

test "the computer opens when the person goes second" {
  tab = open_tab("/")
  tab.click("Go second")
  tab.click("Start folding")
  wait(2s)
  expect driver.report(tab) == "Boat inserted {painted(tab, :coral)}."
  expect headline(tab) == "Your turn" and tab.is_disabled("Undo")
}

test "two tabs that think at once give one answer" {
  tab = open_game(against: "Boat gentle")
  other = open_tab("/")
  click_at(tab, the_ball, on_ball("AB"))
  wait(3s)
  expect driver.report(tab) == driver.report(other) and headline(other) == "Your turn"
  other.click("Undo")
  expect tab.is_disabled("Undo")
}

test "the computer thinks again if another tab replaces the game" {
  tab = driver.resume_game("AB", against: "boat")
  wait(900ms)
  driver.resume_game(examples.one_slot_left, against: "boat").close()
  wait(3s)
  expect headline(tab) == "You win, 7 to 5"
}

test "a whole game can be played against the computer" {
  set_time_limit(120s)
  tab = open_game(against: "Crane steady")
  tab.set_frame_rate(2)
  while headline(tab) == "Your turn" {
    slot = tab.texts(css("option")).first_where(it => it.ends_with("empty")) else panic("no slot")
    driver.play(tab, slot[..2])
    wait(1s)
  }

  expect headline(tab).starts_with("Crane wins, ")
  expect painted(tab, :coral).words().list().size == 15 and painted(tab, :blank) == ""
}
