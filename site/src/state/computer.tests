import test_tabs { open_blank_tab, open_tab, wait }
import ../driver {
  click_at, deliver, game_in, headline, insert, on_ball, open_game, painted, start_again, texts_of,
  the_ball,
}
import ../rules/examples

with test_tabs

test "the computer answers, the person can't move for it, and Undo takes back both moves" {
  tab = open_game(against: "Dragon fierce")
  click_at(tab, the_ball, on_ball("AB"))
  click_at(tab, the_ball, on_ball("AD"))
  expect headline(tab) == "Dragon is thinking…" and painted(tab, :indigo) == ""
  expect tab.is_disabled("Wait for your turn") and tab.is_disabled("Hint")
  wait(2s)
  expect headline(tab) == "Your turn"
  expect driver.report(tab).starts_with("Dragon ")
  tab.click("Undo")
  expect (painted(tab, :coral), painted(tab, :indigo)) == ("", "")
}

test "an answer is dropped if its move is undone first" {
  tab = open_game(against: "Boat gentle")
  click_at(tab, the_ball, on_ball("AB"))
  wait(900ms)
  tab.click("Undo")
  wait(3s)
  expect headline(tab) == "Your turn" and tab.is_disabled("Undo")
}

test "the computer opens when the person goes second" {
  tab = open_tab("/")
  tab.click("Go second")
  tab.click("Start folding")
  wait(2s)
  expect driver.report(tab) == "Boat inserted {painted(tab, :coral)}."
  expect headline(tab) == "Your turn" and tab.is_disabled("Undo")
}

test "two tabs that think at once give one answer" {
  tab = open_game(against: "Boat gentle")
  other = open_tab("/")
  click_at(tab, the_ball, on_ball("AB"))
  wait(3s)
  expect driver.report(tab) == driver.report(other) and headline(other) == "Your turn"
  other.click("Undo")
  expect tab.is_disabled("Undo")
}

test "the computer thinks again if another tab replaces the game" {
  tab = driver.resume_game("AB", against: "boat")
  wait(900ms)
  driver.resume_game(examples.one_slot_left, against: "boat").close()
  wait(3s)
  expect headline(tab) == "You win, 7 to 5"
}

test "a whole game can be played against the computer" {
  set_time_limit(120s)
  tab = open_game(against: "Crane steady")
  tab.set_frame_rate(2)
  while headline(tab) == "Your turn" {
    driver.play_on_map(tab, driver.empty_slots(tab)[0])
    wait(1s)
  }

  expect headline(tab).starts_with("Crane wins, ")
  expect painted(tab, :coral).words().list().size == 15 and painted(tab, :blank) == ""
}

// The second browser stands for a window that hears of the person's deeds, but is too slow to hear
// of the other's answer.
test "two windows that each answer before hearing the other make the same move" {
  set_time_limit(180s)
  tab = open_tab("/")
  tab.set_reduced_motion(true)
  tab.click(each("Boat gentle", "Crane steady", "Dragon fierce"))
  tab.click("Go second")
  tab.click("Start folding")
  other = open_blank_tab(browser: "slow to hear")
  other.set_reduced_motion(true)
  other.visit("/")
  deliver(texts_of(tab), other)

  // The new game looks just like the one that the other window is already answering.
  wait(800ms)
  start_again(tab)
  for turn in 0..4 {
    deliver(texts_of(tab), other)
    wait(2s)
    expect headline(tab) == "Your turn" and game_in(other) == game_in(tab)
    if turn == 2 { tab.click("Undo") }
    insert(tab)
  }
}

test "the computer varies among its good moves, from game to game and after an Undo" {
  set_time_limit(120s)
  is_new_game = each(true, false)
  tab = open_tab("/")
  tab.set_reduced_motion(true)
  if is_new_game { tab.click("Go second") }
  tab.click("Start folding")
  var answers = Set<Text>()
  for _ in 0..10 {
    if not is_new_game { insert(tab) }
    wait(2s)
    _ = answers.add(driver.report(tab))
    if is_new_game { start_again(tab) } else { tab.click("Undo") }
  }

  expect answers.size >= 4 and answers.all(answer => answer.starts_with("Boat "))
}
