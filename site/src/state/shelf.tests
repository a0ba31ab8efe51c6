import test_tabs { BrowserTab, css, in_row, open_tab, wait }
import ../driver { entries, headline, play_on_map, resume_game, saved_game, shelve }
import ../rules/examples { all_but_last, five_to_seven, seven_to_five, six_all }

with test_tabs

// What the shelf says of `seven_to_five`, `six_all` and `five_to_seven`.
const coral_win: List<Text> = ["Coral wins, 7 to 5", "30 moves"]
const draw: List<Text> = ["A draw, six all", "38 moves"]
const indigo_win: List<Text> = ["Indigo wins, 7 to 5", "40 moves"]
const is_empty = "The shelf is empty. Finish a ball, and it will be kept here."

fn look(tab: BrowserTab) -> List<Text> {
  tab.click("Shelf")
  entries(tab)
}

fn take_off(tab: BrowserTab, result: Str) {
  tab.click(in_row(result, "Remove"))
  tab.click("Remove it")
}

test "each game is shelved as it finishes, and one that's finished again keeps its place" {
  set_time_limit(120s)
  tab = resume_game(all_but_last(six_all))
  play_on_map(tab, "BK")
  tab.click("Undo")
  play_on_map(tab, "BF BK BF")
  for _ in 0..3 { tab.click("Undo") }
  play_on_map(tab, "BK")
  expect headline(tab) == "A draw, six all"
  tab.click("New game")
  tab.click("Start over")
  tab.reload()
  expect look(tab) == indigo_win + draw
}

test "an older page's finished game is shelved, and once removed stays off until it's finished again" {
  set_time_limit(120s)
  tab = resume_game(seven_to_five)
  saved = tab.stored(:local, "game")
  expect look(tab) == coral_win
  tab.click("Remove")
  tab.click("Cancel")
  expect entries(tab) == coral_win
  take_off(tab, "Coral wins, 7 to 5")
  tab.reload()
  expect look(tab) == [] and tab.is_visible(is_empty)
  expect tab.stored(:local, "game") == saved
  tab.click("Back to your game")
  expect headline(tab) == "Coral wins, 7 to 5"
  tab.click("Undo")
  play_on_map(tab, "KL")
  expect look(tab) == coral_win
}

test "a game that an older page finishes in another tab is shelved too" {
  tab = resume_game("AB")
  tab.store(:local, "game", saved_game(seven_to_five))
  expect look(tab) == coral_win
}

test "the welcome screen leads to the shelf and back" {
  tab = open_tab("/")
  expect look(tab) == [] and tab.is_visible(is_empty) and not tab.is_visible("Back to your game")
  tab.click("New game")
  expect tab.is_visible("Start folding")
}

test "a game that the computer finishes is listed by its papers, with the computer's side" {
  tab = resume_game(examples.one_slot_left, against: "boat")
  wait(3s)
  expect headline(tab) == "You win, 7 to 5"
  expect look(tab) == ["Coral wins, 7 to 5", "42 moves"]
  expect tab.texts(css(".cast")) == ["Boat played Indigo"]
}

test "papers, opponent and side each make another game, but not side between friends" {
  set_time_limit(120s)
  tab = resume_game(seven_to_five)
  for saved in [
    saved_game(seven_to_five, seat: "second"),
    saved_game(seven_to_five, papers: "blossom"),
    saved_game(seven_to_five, against: "crane"),
    saved_game(seven_to_five, against: "crane", seat: "second"),
  ] {
    tab.store(:local, "game", saved)
  }

  tab.click("Shelf")
  expect tab.texts(css(".cast"))
    == ["Crane played Coral", "Crane played Indigo", "Between friends", "Between friends"]
  expect tab.texts(css(".entry b"))[2..] == ["Rose wins, 7 to 5", "Coral wins, 7 to 5"]
}

test "one tab's finish and another's removal both stand, in both tabs" {
  set_time_limit(120s)
  tab = resume_game(all_but_last(seven_to_five))
  shelve(tab, examples.link(six_all))
  other = open_tab("/")
  expect look(other) == draw
  other.click("Remove")
  play_on_map(tab, "KL")
  other.click("Remove it")
  expect entries(other) == coral_win and look(tab) == coral_win

  // The other tab has the same current game, and mustn't put it back.
  take_off(tab, "Coral wins, 7 to 5")
  other.reload()
  expect look(other) == [] and entries(tab) == []
}

test "a last move that loses to another tab's change shelves nothing" {
  tab = resume_game(all_but_last(seven_to_five))
  tab.store(:local, "game", saved_game(six_all), is_heard: false)
  play_on_map(tab, "KL")
  expect headline(tab) == "A draw, six all" and look(tab) == draw
}

test "the page says when a game can't be stored, and stores it with the next" {
  set_time_limit(120s)
  tab = resume_game(all_but_last(six_all))
  expect tab.count(css(".unsaved")) == 0
  tab.set_storage_full(true)
  play_on_map(tab, "BK")
  expect tab.has_text(css(".unsaved"), "couldn’t store your shelf")
  tab.set_storage_full(false)
  tab.click("Undo")
  play_on_map(tab, "BF BK BF")
  expect tab.count(css(".unsaved")) == 0
  tab.reload()
  expect look(tab) == indigo_win + draw
}

test "one notice tells of the shelf and of the spare, each for as long as it isn't stored" {
  set_time_limit(120s)
  no_shelf =
    "This browser couldn’t store your shelf. Its latest changes will be lost when you leave."
  no_spare = "Your game has no spare copy, so a crash could lose its latest moves."
  tab = resume_game(all_but_last(seven_to_five))
  tab.set_storage_full(true)
  play_on_map(tab, "KL")
  expect headline(tab) == "Coral wins, 7 to 5"
  expect tab.texts(css(".unsaved")) == ["{no_shelf} {no_spare}"]
  tab.set_storage_full(false)
  tab.click("Undo")
  expect tab.texts(css(".unsaved")) == [no_shelf]
  play_on_map(tab, "KL")
  expect tab.count(css(".unsaved")) == 0
  tab.reload()
  expect look(tab) == coral_win
}

test "a damaged entry costs only that entry" {
  set_time_limit(120s)
  tab = resume_game(all_but_last(seven_to_five))
  shelve(tab, examples.link(six_all))
  tab.store_file("shelf/{examples.link(five_to_seven)}", `{"kept": `.bytes)
  tab.store_file("shelf/{examples.link(seven_to_five)}", [255, 0])
  shelve(tab, examples.link("AB AC BF AB"), place: Int.max_value())
  shelve(tab, examples.link(six_all + " AB"))
  shelve(tab, examples.link(six_all, setup: "coral-friend-second"))
  tab.reload()
  expect look(tab) == draw
  tab.click("Back to your game")
  play_on_map(tab, "KL")
  tab.reload()
  expect look(tab) == coral_win + draw
}

test "two tabs that each finish the game for the computer at once shelve it once" {
  tab = resume_game(examples.one_slot_left, against: "boat")
  other = open_tab("/")
  wait(3s)
  expect look(tab) == ["Coral wins, 7 to 5", "42 moves"] and look(other) == entries(tab)
}

test "the same moves with other pulls are another game, whose replay and link have its own" {
  set_time_limit(120s)
  tab = resume_game(all_but_last(six_all), pulls: (3, 1))
  shelve(tab, examples.link(six_all))
  play_on_map(tab, "BK")
  tab.click("New game")
  tab.click("Start over")
  tab.reload()
  expect look(tab) == draw + draw
  for (entry, setup, hands) in [
    (css("li:first-of-type .open"), "coral-friend-first-3-1", [(3, 3), (1, 1)]),
    (css("li:last-of-type .open"), "coral-friend-first", [(3, 3), (3, 1)]),
  ] {
    tab.click("Shelf")
    tab.click(entry)
    tab.click("Copy link")
    expect tab.copied()?.cut('#').1 == examples.link(six_all, setup: setup)
    expect driver.hands(tab) == hands
  }
}
