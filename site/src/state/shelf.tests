import json
import test_tabs { BrowserTab, css, in_row, open_blank_tab, open_tab, role, wait }
import ../driver { entries, headline, play_on_map, resume_game, shelve }
import ../rules/examples { five_to_seven, seven_to_five, six_all }

with test_tabs

const just_w: List<Text> = ["Coral wins, 7 to 5", "30 moves"]
const just_d: List<Text> = ["A draw, six all", "38 moves"]
const just_e: List<Text> = ["Indigo wins, 7 to 5", "40 moves"]
const is_empty = "The shelf is empty. Finish a ball, and it will be kept here."

fn all_but_last(moves: Str) -> Str { moves[..moves.size - 3] }

fn look(tab: BrowserTab) -> List<Text> {
  tab.click("Shelf")
  entries(tab)
}

fn take_off(tab: BrowserTab, result: Str) {
  tab.click(in_row(result, "Remove"))
  tab.click("Remove it")
}

test "each game is shelved as it finishes, and one that's finished again keeps its place" {
  set_time_limit(120s)
  tab = resume_game(all_but_last(six_all))
  play_on_map(tab, "BK")
  tab.click("Undo")
  play_on_map(tab, "BF BK BF")
  for _ in 0..3 { tab.click("Undo") }
  play_on_map(tab, "BK")
  expect headline(tab) == "A draw, six all"
  tab.click("New game")
  tab.click("Start over")
  tab.reload()
  expect look(tab) == just_e + just_d
}

test "an older page's finished game is shelved, and once removed stays off until it's finished again" {
  set_time_limit(120s)
  tab = resume_game(seven_to_five)
  saved = tab.stored(:local, "game")
  expect look(tab) == just_w
  tab.click("Remove")
  tab.click("Cancel")
  expect entries(tab) == just_w
  take_off(tab, "Coral wins, 7 to 5")
  tab.reload()
  expect look(tab) == [] and tab.is_visible(is_empty)
  expect tab.stored(:local, "game") == saved
  tab.click("Back to your game")
  expect headline(tab) == "Coral wins, 7 to 5"
  tab.click("Undo")
  play_on_map(tab, "KL")
  expect look(tab) == just_w
}

test "a game that an older page finishes in another tab is shelved too" {
  tab = resume_game("AB")
  tab.store(:local, "game", driver.saved_game(seven_to_five))
  expect look(tab) == just_w
}

test "the welcome screen leads to the shelf and back" {
  tab = open_tab("/")
  expect look(tab) == [] and tab.is_visible(is_empty) and not tab.is_visible("Back to your game")
  tab.click("New game")
  expect tab.is_visible("Start folding")
}

test "a game that the computer finishes is listed by its papers, with the computer's side" {
  tab = resume_game(examples.one_slot_left, against: "boat")
  wait(3s)
  expect headline(tab) == "You win, 7 to 5"
  expect look(tab) == ["Coral wins, 7 to 5", "42 moves"]
  expect tab.texts(css(".cast")) == ["Boat played Indigo"]
}

test "papers, opponent and side each make another game, but not side between friends" {
  set_time_limit(120s)
  tab = resume_game(seven_to_five)
  for setup in [
    `{"opponent": "friend", "seat": "second"}`,
    `{"opponent": "friend", "papers": "blossom"}`,
    `{"opponent": "crane"}`,
    `{"opponent": "crane", "seat": "second"}`,
  ] {
    tab.store(
      :local,
      "game",
      `{"setup": ` + setup + `, "moves": ` + json.encode(examples.units(seven_to_five)) + "}",
    )
  }

  tab.click("Shelf")
  expect tab.texts(css(".cast"))
    == ["Crane played Coral", "Crane played Indigo", "Between friends", "Between friends"]
  expect tab.texts(css(".entry b"))[2..] == ["Rose wins, 7 to 5", "Coral wins, 7 to 5"]
}

test "one tab's finish and another's removal both stand, in both tabs" {
  set_time_limit(120s)
  tab = resume_game(all_but_last(seven_to_five))
  shelve(tab, examples.link(six_all))
  other = open_tab("/")
  expect look(other) == just_d
  other.click("Remove")
  play_on_map(tab, "KL")
  other.click("Remove it")
  expect entries(other) == just_w and look(tab) == just_w

  // The other tab has the same current game, and mustn't put it back.
  take_off(tab, "Coral wins, 7 to 5")
  other.reload()
  expect look(other) == [] and entries(tab) == []
}

test "a last move that loses to another tab's change shelves nothing" {
  tab = resume_game(all_but_last(seven_to_five))
  tab.store(:local, "game", driver.saved_game(six_all), is_heard: false)
  play_on_map(tab, "KL")
  expect headline(tab) == "A draw, six all" and look(tab) == just_d
}

test "the page says when a game can't be stored, and stores it with the next" {
  set_time_limit(120s)
  tab = resume_game(all_but_last(six_all))
  expect tab.count(css(".unsaved")) == 0
  tab.set_storage_full(true)
  play_on_map(tab, "BK")
  expect tab.has_text(css(".unsaved"), "couldn’t store your shelf")
  tab.set_storage_full(false)
  tab.click("Undo")
  play_on_map(tab, "BF BK BF")
  expect tab.count(css(".unsaved")) == 0
  tab.reload()
  expect look(tab) == just_e + just_d
}

test "one notice tells of the shelf and of the spare, each for as long as it isn't stored" {
  set_time_limit(120s)
  no_shelf =
    "This browser couldn’t store your shelf. Its latest changes will be lost when you leave."
  no_spare = "Your game has no spare copy, so a crash could lose its latest moves."
  tab = resume_game(all_but_last(seven_to_five))
  tab.set_storage_full(true)
  play_on_map(tab, "KL")
  expect headline(tab) == "Coral wins, 7 to 5"
  expect tab.texts(css(".unsaved")) == ["{no_shelf} {no_spare}"]
  tab.set_storage_full(false)
  tab.click("Undo")
  expect tab.texts(css(".unsaved")) == [no_shelf]
  play_on_map(tab, "KL")
  expect tab.count(css(".unsaved")) == 0
  tab.reload()
  expect look(tab) == just_w
}

test "a damaged entry costs only that entry" {
  set_time_limit(120s)
  tab = resume_game(all_but_last(seven_to_five))
  shelve(tab, examples.link(six_all))
  tab.store_file("shelf/{examples.link(five_to_seven)}", `{"kept": `.bytes)
  tab.store_file("shelf/{examples.link(seven_to_five)}", [255, 0])
  shelve(tab, examples.link("AB AC BF AB"), place: Int.max_value())
  shelve(tab, examples.link(six_all + " AB"))
  shelve(tab, examples.link(six_all, setup: "coral-friend-second"))
  tab.reload()
  expect look(tab) == just_d
  tab.click("Back to your game")
  play_on_map(tab, "KL")
  tab.reload()
  expect look(tab) == just_w + just_d
}

test "two tabs that each finish the game for the computer at once shelve it once" {
  tab = resume_game(examples.one_slot_left, against: "boat")
  other = open_tab("/")
  wait(3s)
  expect look(tab) == ["Coral wins, 7 to 5", "42 moves"] and look(other) == entries(tab)
}

test "the same moves with other pulls are another game, whose replay and link have its own" {
  set_time_limit(120s)
  tab = driver.resume_uneven(3, 1, all_but_last(six_all))
  shelve(tab, examples.link(six_all))
  play_on_map(tab, "BK")
  tab.click("New game")
  tab.click("Start over")
  tab.reload()
  expect look(tab) == just_d + just_d
  for (entry, setup, hands) in [
    (css("li:first-of-type .open"), "coral-friend-first-3-1", [(3, 3), (1, 1)]),
    (css("li:last-of-type .open"), "coral-friend-first", [(3, 3), (3, 1)]),
  ] {
    tab.click("Shelf")
    tab.click(entry)
    tab.click("Copy link")
    expect tab.copied()?.cut('#').1 == examples.link(six_all, setup: setup)
    expect driver.hands(tab) == hands
  }
}
