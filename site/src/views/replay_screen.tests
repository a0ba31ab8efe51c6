import test_tabs { BrowserTab, css, open_tab, wait }
import ../driver {
  ask_for_hint, go_to_move, headline, hint, in_front, move_count, painted, replay, report,
  resume_game, the_ball,
}
import ../rules/examples { all_but_last, seven_to_five, six_all }
import ../shape/space { Spot }

with test_tabs

test "a replay opens at its last move, and nothing in it plays or undoes" {
  set_time_limit(120s)
  tab = resume_game("AB KL")
  saved = tab.stored(:local, "game")
  replay(tab, six_all)
  expect (move_count(tab), headline(tab)) == ("Move 38 of 38", "A draw, six all")
  go_to_move(tab, 15)
  expect (headline(tab), report(tab)) == ("Indigo to play", "Coral pulled out BF.")
  expect tab.texts(css(".total, .pulls")) == ["1", "2 pulls left", "0", "3 pulls left"]
  expect tab.value("Unit to inspect") == "BF" and tab.texts(css("option")).has("BF: just pulled")

  // AB would be a pull in the person's own game, and CD an insert.
  for name in ["CD", "AB"] {
    driver.play_on_map(tab, name)
    driver.click_at(tab, the_ball, Spot {})
    for _ in 0..2 { driver.tap_at(tab, the_ball, Spot {}) }
    tab.press_in(the_ball, "enter")
    tab.press("u")
    expect tab.value("Unit to inspect") == name
  }

  expect move_count(tab) == "Move 15 of 38" and tab.texts(css("option")).has("AB: empty")
  expect tab.count(css(".inspector button, .clickable")) == 0 and not tab.is_visible("Undo")
  expect tab.stored(:local, "game") == saved
  tab.click("Back to your game")
  expect (headline(tab), report(tab)) == ("Coral to play", "Indigo inserted KL.")
}

fn shortcuts_in_rules(tab: BrowserTab) -> List<Text> {
  tab.click("Rules")
  labels = tab.texts(css(".keys dt"))
  tab.click("Close")
  labels
}

test "a replay offers neither Enter nor Undo, though the same game did as the person's own" {
  set_time_limit(120s)
  tab = resume_game(six_all, against: "crane", pulls: (3, 1))
  expect driver.pulls_left(tab) == ["0 pulls left", "0 pulls left"]
  expect tab.name_of(the_ball) == "The ball. The arrow keys go from unit to unit, and Enter plays."
  expect shortcuts_in_rules(tab) == ["Turn the ball over", "Undo", "Hint", "Rules"]
  tab.click("Shelf")
  tab.click("Remove")
  expect tab.is_visible(
    "A draw, six all, in 38 moves. Pulls: Coral 3, Indigo 1. Its replay and its diagram go with it."
  )
  tab.click("Cancel")
  tab.click(css(".entry .open"))
  expect tab.name_of(the_ball) == "The ball. The arrow keys go from unit to unit."
  expect shortcuts_in_rules(tab) == ["Turn the ball over", "Hint", "Rules"]
}

test "the four buttons and the list go to any position, and the list marks the pulls" {
  set_time_limit(120s)
  tab = resume_game("")
  replay(tab, six_all)
  expect tab.texts(css(".moves b")).join(" ") == six_all
  expect tab.texts(css(".moves .pull")) == ["15 pull BF", "21 pull AF", "25 pull AE", "32 pull GK"]
  expect tab.is_disabled("Next") and tab.is_disabled("Last")
  for (button, move) in [("Previous", 37), ("First", 0), ("Next", 1), ("Next", 2), ("Last", 38)] {
    tab.click(button)
    expect move_count(tab) == "Move {move} of 38"
    expect tab.is_disabled("Previous") == (move == 0) and tab.is_disabled("First") == (move == 0)
  }

  tab.focus(css("#move-38"))
  for (key, move) in [
    ("right", 38), ("left", 37), ("up", 36), ("home", 0), ("down", 1), ("end", 38),
  ] {
    tab.press(key)
    expect move_count(tab) == "Move {move} of 38" and tab.is_focused(css("#move-{max(move, 1)}"))
  }

  tab.click("First")
  expect report(tab) == "The ball is empty. Drag it to turn it."
  expect (painted(tab, :coral), painted(tab, :indigo)) == ("", "")
}

test "a position reads and is painted as it is in play" {
  set_time_limit(180s)
  (tab, playing) = (resume_game("AB KL"), resume_game("", browser: "other"))
  replay(tab, six_all)
  for move in [1, 21, 26, 38] {
    go_to_move(tab, move)
    playing.store(:local, "game", driver.saved_game(examples.first_moves(six_all, move)))
    words = css(".news, .player, .point.sealed, option")
    expect tab.texts(words) == playing.texts(words)
    if move == 26 { expect painted(tab, :indigo) == painted(playing, :indigo) }
  }
}

test "the ball turns to a move on its far side, however quickly the moves are gone through" {
  set_time_limit(120s)
  tab = resume_game("")
  replay(tab, seven_to_five)
  wait(1s)
  expect in_front(tab) == "KL"

  // The ball sets off for AB, and is sent back before KL has left the front.
  go_to_move(tab, 1)
  tab.click("Last")
  wait(1s)
  expect in_front(tab) == "KL"
  go_to_move(tab, 3)
  wait(1s)
  expect in_front(tab) == "AC" and driver.look_at(tab, the_ball, Spot {}) == :coral
}

test "a replay names the players by their papers, and the computer waits in both games" {
  set_time_limit(120s)
  tab = resume_game("AB", against: "boat")
  saved = tab.stored(:local, "game")
  replay(tab, seven_to_five, setup: "amber-crane-second")
  expect headline(tab) == "Amber wins, 7 to 5" and tab.is_visible("Crane played Amber")
  expect tab.texts(css(".player h3")) == ["Amber Crane", "Teal"]
  go_to_move(tab, 4)
  wait(5s)
  expect (move_count(tab), headline(tab), report(tab))
    == ("Move 4 of 30", "Amber to play", "Teal inserted AF.")
  expect tab.stored(:local, "game") == saved
  tab.click("Back to your game")
  expect headline(tab) == "Boat is thinking…"
  wait(2s)
  expect headline(tab) == "Your turn"
}

test "the person's own ball comes back turned as they left it, with the unit they were inspecting" {
  tab = resume_game("AB KL")
  tab.type("Unit to inspect", "GH: empty")
  wait(1s)
  replay(tab, six_all)
  go_to_move(tab, 10)
  tab.click("Back to your game")
  wait(1s)
  expect tab.value("Unit to inspect") == "GH" and in_front(tab) == "GH"
}

test "a replay stays where it is while another tab finishes a game" {
  set_time_limit(180s)
  tab = open_tab("/")
  replay(tab, six_all)
  go_to_move(tab, 15)
  other = driver.open_game()
  other.store(:local, "game", driver.saved_game(all_but_last(seven_to_five)))
  driver.play_on_map(other, "KL")
  expect (move_count(tab), report(tab)) == ("Move 15 of 38", "Coral pulled out BF.")
  other.click("Shelf")
  tab.click("Shelf")
  tab.click(test_tabs.in_row("A draw, six all", "Remove"))
  tab.click("Remove it")
  expect driver.entries(tab) == ["Coral wins, 7 to 5", "30 moves"]
  expect driver.entries(other) == driver.entries(tab)
}

test "a hint in a replay is the one from play, and shows only at its own position" {
  set_time_limit(180s)
  tab = resume_game("AB KL")
  replay(tab, six_all)
  expect tab.is_disabled("Hint")
  go_to_move(tab, 37)
  ask_for_hint(tab)
  expect hint(tab) == ["Try pulling out BF.", "With best play, Indigo wins 7 to 5.", "5", "17", "0"]
  tab.click("Previous")
  expect hint(tab) == []
  tab.click("First")
  ask_for_hint(tab)
  expect hint(tab)[0] == "Try AB. 29 others are as good."
    and hint(tab)[2..] == ["7", "400,053", "1,448"]
  tab.click("Next")
  tab.click("Hint")
  tab.click("Next")
  wait(10s)
  expect hint(tab) == [] and tab.value("Unit to inspect") == "BF"
}

test "a hint works on the computer's turn, in the replay's papers, and each game keeps its own" {
  set_time_limit(120s)
  tab = resume_game(all_but_last(six_all))
  ask_for_hint(tab)
  replay(tab, six_all, setup: "rose-dragon-first")
  go_to_move(tab, 37)
  expect hint(tab) == []
  tab.press("h")
  wait(1s)
  expect hint(tab)[1] == "With best play, Pine wins 7 to 5."
  go_to_move(tab, 36)
  tab.press("h")
  tab.click("Back to your game")
  wait(1s)
  expect hint(tab) == ["Try pulling out BF.", "With best play, Indigo wins 7 to 5.", "5", "17", "0"]
}

test "the diagram is of the replay's finished ball, in its papers, whichever move is showing" {
  set_time_limit(120s)
  tab = resume_game("AB KL")
  replay(tab, seven_to_five, setup: "amber-crane-second")
  go_to_move(tab, 4)
  tab.click("See how to fold it")
  expect tab.has_text(css(".diagram header p"), "Amber wins, 7 to 5. Here’s")
  expect tab.texts(css(".supplies li")) == ["15 Amber squares", "15 Teal squares"]
  expect tab.texts(css(".stages b"))[..5] == ["Amber.", "Amber.", "Amber.", "Teal.", "Teal."]
  expect tab.count(css(".stages li")) == 30
  expect tab.attribute(css(".page"), "style") is some(style) and style.contains("#d6850a")
  tab.click("Back to the ball")
  expect move_count(tab) == "Move 4 of 30"
}

test "on a phone held either way, the whole ball, Previous and Next show together" {
  set_time_limit(240s)
  tab = test_tabs.open_blank_tab()

  // A touch screen has larger text and buttons.
  if each(false, true) { tab.add_touch_screen() }
  tab.store(:local, "game", driver.saved_game("AB KL"))
  tab.visit("/")
  tab.set_frame_rate(10)
  replay(tab, examples.five_to_seven, setup: "coral-dragon-first")
  for move in [40, 30, 0] {
    go_to_move(tab, move)
    for (width, height) in [
      (844, 390), (568, 320), (360, 640), (320, 568), (390, 664), (667, 300), (932, 430),
      (768, 1024),
    ] {
      tab.resize(width, height)
      tab.scroll_by(css("html"), 0.0, -5000.0)
      wait(300ms)
      boxes = [the_ball, "Previous", "Next", css(".count")].map(target => tab.bounding_box(target))
      for box in boxes {
        expect driver.is_inside(box, width, height)
          and boxes.count(other => other.overlaps(box)) == 1
      }

      expect boxes[0].width >= 230.0 and boxes[0].height == boxes[0].width
      expect not tab.overflows_horizontally(css("html, .stepper, .masthead"))
    }
  }
}
