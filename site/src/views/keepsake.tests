import test_tabs { BrowserTab, css, open_tab, wait }
import ../driver { ask_for_hint, entries, headline, hint, move_count, report, resume_game }
import ../rules/examples { all_but_last, first_moves, seven_to_five, six_all, without_first }

with test_tabs

const sent = examples.link(seven_to_five, setup: "amber-crane-second")
const refusal = "This link doesn't hold a finished game."

test "a link opens on a first visit, copies as it came, and is stored only by Keep" {
  set_time_limit(120s)
  tab = open_tab("/?from=ann#{sent}")
  expect (headline(tab), move_count(tab)) == ("Amber wins, 7 to 5", "Move 30 of 30")
  expect tab.is_visible("Crane played Amber")
  driver.go_to_move(tab, 4)
  wait(5s)
  expect (headline(tab), move_count(tab)) == ("Amber to play", "Move 4 of 30")
  tab.click("See how to fold it")
  tab.click("Back to the ball")
  tab.click("Copy link")
  expect tab.copied() is some(address)
    and address.starts_with("http")
    and address.ends_with("/?from=ann#{sent}")
  expect tab.is_visible("The link is copied.")
  expect tab.stored_keys(:local) == [] and tab.stored_file("shelf/{sent}") is none

  tab.click("Keep")
  tab.reload()
  expect tab.is_disabled("Kept")
  tab.click("Shelf")
  expect entries(tab) == ["Amber wins, 7 to 5", "30 moves"]
  expect tab.address() == "/?from=ann" and tab.stored_keys(:local) == []
}

test "a game from the shelf has a link too, and once it's removed can be kept again" {
  set_time_limit(120s)
  tab = resume_game("AB KL")
  driver.replay(tab, six_all)
  driver.go_to_move(tab, 15)
  tab.click("Copy link")
  expect tab.copied()?.cut('#').1 == examples.link(six_all)
  other = open_tab("/")
  other.click("Shelf")
  other.click("Remove")
  other.click("Remove it")
  expect move_count(tab) == "Move 15 of 38"
  tab.click("Keep")
  expect entries(other) == ["A draw, six all", "38 moves"]
}

test "Keep says when it fails, and can be tried again" {
  tab = open_tab("/#{sent}")
  tab.set_storage_full(true)
  tab.click("Keep")
  expect tab.has_text(css(".unsaved"), "couldn’t store your shelf")
  tab.set_storage_full(false)
  tab.click("Keep")
  expect tab.count(css(".unsaved")) == 0 and tab.stored_file("shelf/{sent}") is not none
}

test "a link leaves the game under way alone, and Back and Forward go between them" {
  set_time_limit(120s)
  tab = resume_game("AB KL")
  saved = tab.stored(:local, "game")
  tab.click("Rules")
  tab.visit("/#{sent}")
  expect move_count(tab) == "Move 30 of 30" and not tab.is_visible("How to play")
  tab.back()
  expect report(tab) == "Indigo inserted KL."
  tab.forward()
  tab.click("Back to your game")
  tab.reload()
  expect report(tab) == "Indigo inserted KL." and tab.stored(:local, "game") == saved
}

test "a link that doesn't hold a finished game is refused, and changes nothing" {
  set_time_limit(180s)
  tab = resume_game("AB KL")
  saved = tab.stored(:local, "game")
  driver.shelve(tab, examples.link(six_all))
  for broken in [
    examples.link(all_but_last(seven_to_five)),
    examples.link(seven_to_five + " AB"),
    examples.link("{first_moves(seven_to_five, 7)} AB {without_first(seven_to_five, 7)} AB"),
    examples.link("AB AL {without_first(seven_to_five, 1)}"),
    examples.link(seven_to_five, setup: "coral-heron-first"),
    "%E0%A4%A",
  ] {
    tab.visit("/#{broken}")
    expect tab.is_visible(refusal) and tab.count(css("canvas")) == 0
    tab.click("Back to your game")
    expect report(tab) == "Indigo inserted KL." and tab.stored(:local, "game") == saved
  }

  tab.click("Shelf")
  expect entries(tab) == ["A draw, six all", "38 moves"]
}

test "a refused link leads on to a new game, even on a first visit" {
  tab = open_tab("/#coral-friend-first")
  expect tab.is_visible(refusal) and not tab.is_visible("Back to your game")
  tab.click("Start a new game")
  tab.click("Start folding")
  tab.reload()
  expect headline(tab) == "Your turn"
}

test "a link's cards, hints and count of moves go by its own pulls, and not the current game's" {
  set_time_limit(120s)
  moves =
    "AC AB JL AD DH AF IL EJ BF DI KL DE JK GL FJ FK HI GK BC EF HL AE IJ BK CH GH BG CD CG EI"
  tab = resume_game("AB", pulls: (2, 3))
  tab.visit("/#{examples.link(moves, setup: "coral-friend-first-1-0")}")
  driver.go_to_move(tab, 1)
  expect driver.hands(tab) == [(1, 0), (0, 0)]
  expect tab.is_visible("There are 29 moves, but turn the ball and only 15 differ.")
  driver.go_to_move(tab, 26)
  ask_for_hint(tab)
  expect hint(tab)[..2] == ["Try pulling out BK.", "With best play, Coral wins 7 to 5."]
  tab.click("Back to your game")
  expect driver.pulls_left(tab) == ["2 pulls left", "3 pulls left"]
}
