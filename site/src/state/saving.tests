import json
import random
import test_tabs { BrowserTab, css, open_tab, wait }
import ../driver {
  Texts, deliver, game_in, headline, insert, open_game, painted, start_again, texts_of,
}
import ../rules/examples

with test_tabs

test "two tabs play one game" {
  set_time_limit(120s)
  tab = open_game()
  other = open_tab("/")
  driver.play_on_map(tab, "AB")
  driver.play_on_map(other, "KL")
  expect (painted(tab, :coral), painted(tab, :indigo)) == ("AB", "KL")
}

test "a save that pulls a locked unit is cut off there, and play goes on" {
  tab = driver.resume_game("AB AC BF AB KL")
  driver.play_on_map(tab, "GH")
  expect (painted(tab, :coral), painted(tab, :indigo)) == ("AB BF", "AC GH")
}

test "a save that can't be read leads to the welcome screen" {
  tab = driver.open_saved(`{"setup":{},"moves":[30]}`)
  expect tab.is_visible("Start folding")
}

test "the game can be played when nothing can be saved" {
  tab = open_game()
  tab.set_storage_full(true)
  driver.play_on_map(tab, "AB KL")
  expect (painted(tab, :coral), painted(tab, :indigo)) == ("AB", "KL")
}

test "a save with a pull that wasn't given is cut off there" {
  tab = driver.resume_game("AB KL KL AB GH", pulls: (2, 0))
  expect driver.report(tab) == "Coral pulled out KL."
  expect driver.pulls_left(tab) == ["1 pull left", "0 pulls left"]
  expect driver.hands(tab) == [(2, 1), (0, 0)]
}

test "a save with an impossible number of pulls leads to the welcome screen" {
  expect driver.resume_game("AB", pulls: (each(-1, 4), 3)).is_visible("Start folding")
}

test "the computer answers the last good move of a damaged save" {
  tab = driver.open_saved(json.fill(`{"setup": {}, "moves": [0,1,6,0,29], "stamp": ?}`, each(0, 7)))
  wait(2s)
  expect headline(tab) == "Your turn"
  tab.click("Undo")
  expect (painted(tab, :coral), painted(tab, :indigo)) == ("AB", "AC")
}

// A killed browser keeps its files, but its texts go back to when it last wrote them to disk.
fn crash(tab: BrowserTab, on_disk: Texts) {
  wait(2s)
  for key in tab.stored_keys(:local) { tab.store(:local, key, none, is_heard: false) }
  for key, text in on_disk { tab.store(:local, key, text, is_heard: false) }
  tab.reload()
  wait(100ms)
}

type Deed = insert | undo | new_game | older_page_saves | texts_reach_disk | crash

test "whatever was done, and however little had reached the disk, a crash changes nothing" {
  set_time_limit(180s)
  var rng = random.new(each(0..5))
  deeds = List.filled_by(40, _ => Deed.all[rng.below(Deed.all.size)])
  tab = driver.resume_game("AB KL")
  tab.set_reduced_motion(true)
  var on_disk = texts_of(tab)
  for turn, deed in deeds + [Deed.crash] {
    match deed {
      :insert => insert(tab)
      :undo => tab.press("u")
      :new_game => {
        tab.click("New game")
        tab.click(css(".allowance fieldset:first-child button", text: "{turn % 4}"))
        tab.click(css("form .primary"))
      }
      :older_page_saves => {
        tab.store(:local, "game", driver.saved_game(examples.first_moves("GH AC DE", turn % 3 + 1)))
        expect driver.report(tab).ends_with(["GH.", "AC.", "DE."][turn % 3])
      }
      :texts_reach_disk => on_disk = texts_of(tab)
      :crash => {
        shown = game_in(tab)
        crash(tab, on_disk)
        expect game_in(tab) == shown
      }
    }

    wait(600ms)
  }
}

fn main_copy_in(tab: BrowserTab) -> Saved {
  json.try_decode<Saved>(tab.stored(:local, "game") else "") else panic("nothing is saved")
}

fn spare_of(tab: BrowserTab) -> Text {
  save = main_copy_in(tab)
  "game/{save.stamp}-{save.moves.size}"
}

test "a damaged main copy or spare costs nothing while the other is whole" {
  set_time_limit(120s)
  tab = driver.resume_game("AB")
  insert(tab)
  damage = each(`{"moves": [30]}`, json.fill(`{"moves": [], "stamp": ?}`, Int.max_value()))
  if each(true, false) {
    tab.store(:local, "game", damage, is_heard: false)
  } else {
    expect tab.stored_file(spare_of(tab)) is not none
    tab.store_file(spare_of(tab), damage.bytes)
  }

  tab.reload()
  expect driver.report(tab) == "Indigo inserted AC."
  insert(tab)
  crash(tab, Map())
  expect driver.report(tab) == "Coral inserted AD."
}

test "only the latest spare is kept, and the page says when there's none" {
  tab = driver.resume_game("AB")
  first = spare_of(tab)
  tab.set_storage_full(true)
  insert(tab)
  expect tab.has_text(css(".unsaved"), "a crash could lose") and tab.stored_file(first) is not none
  tab.set_storage_full(false)
  insert(tab)
  expect tab.count(css(".unsaved")) == 0 and tab.stored_file(first) is none
}

test "a game that comes back isn't played out as a move" {
  tab = driver.resume_game("AB")
  tab.reload()
  expect driver.look_at(tab, driver.the_ball, driver.on_ball("AB")) == :coral
}

test "a slow window's answer gives way to the spare of a window that played on and closed" {
  tab = driver.resume_game("AB", against: "boat")
  asked = main_copy_in(tab)
  further = asked.followed_by(asked.setup, examples.units("AB KL GH CG"), 0)
  tab.store_file("game/{further.stamp}-4", json.encode(further).bytes)
  wait(2s)
  expect driver.report(tab) == "Boat inserted CG."
}

test "no save that arrives late takes back what has been shown since" {
  set_time_limit(180s)
  tab = open_game(against: "Boat gentle")
  tab.set_reduced_motion(true)
  var earlier = List<Texts>()
  for deed in ["insert", "wait", "insert", "wait", "undo", "insert", "undo", "start", "insert"] {
    earlier.push(texts_of(tab))
    match deed {
      "insert" => insert(tab)
      "wait" => wait(2s)
      "undo" => tab.click("Undo")
      else => start_again(tab)
    }

    (shown, stored) = (game_in(tab), tab.stored(:local, "game"))
    for late in earlier {
      deliver(late, tab)
      expect game_in(tab) == shown and tab.stored(:local, "game") == stored
    }
  }
}

test "an answer that a slow window makes after an Undo or a new game doesn't bring its game back" {
  set_time_limit(120s)
  tab = open_game(against: "Boat gentle")
  insert(tab)
  other = open_tab("/", browser: "slow to hear")
  deliver(texts_of(tab), other)
  if each(true, false) { tab.click("Undo") } else { start_again(tab) }
  wait(2s)
  expect driver.report(other).starts_with("Boat ")
  deliver(texts_of(other), tab)
  expect headline(tab) == "Your turn" and tab.is_disabled("Undo")
}
