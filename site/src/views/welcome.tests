import test_tabs { BrowserTab, css, open_tab, wait }
import ../driver { ask_for_hint, hands, headline, hint, painted, play_on_map, pulls_left, report }

with test_tabs

fn open_welcome() -> BrowserTab {
  tab = open_tab("/")
  tab.set_frame_rate(10)
  tab.click("A friend on this screen")
  tab
}

// The label of each number that's chosen.
fn chosen(tab: BrowserTab) -> List<Text> {
  [1, 2].map(place => {
    pressed = css(".allowance fieldset:nth-child({place}) [aria-pressed=true]")
    tab.attribute(pressed, "aria-label") else panic("a number has no label")
  })
}

const three_for_both: List<Text> = ["3 pulls for Coral", "3 pulls for Indigo"]

test "a player who's given one pull has one hand, can't pull twice, and gets it back by Undo" {
  set_time_limit(120s)
  tab = open_welcome()
  expect chosen(tab) == three_for_both
  expect tab.texts(css(".allowance legend")) == ["Pulls for Coral", "Pulls for Indigo"]
  expect tab.texts(css(".allowance button")).join("") == "01230123"
  tab.click("1 pull for Coral")
  tab.click("Start folding")
  expect pulls_left(tab) == ["1 pull left", "3 pulls left"] and hands(tab) == [(1, 0), (3, 0)]

  play_on_map(tab, "AB KL KL GH")
  expect pulls_left(tab) == ["0 pulls left", "3 pulls left"] and hands(tab) == [(1, 1), (3, 0)]
  play_on_map(tab, "GH")
  expect report(tab) == "Indigo inserted GH." and tab.is_disabled("No pulls left")

  for _ in 0..4 { tab.click("Undo") }
  expect (painted(tab, :coral), painted(tab, :indigo)) == ("", "")
  expect pulls_left(tab) == ["1 pull left", "3 pulls left"] and hands(tab) == [(1, 0), (3, 0)]
}

test "a player who's given none has no hands, and no pull is counted among their moves" {
  tab = open_welcome()
  tab.click("0 pulls for Indigo")
  tab.click("Start folding")
  play_on_map(tab, "AB AB")
  expect report(tab) == "Coral inserted AB." and tab.is_disabled("No pulls left")
  expect pulls_left(tab) == ["3 pulls left", "0 pulls left"] and hands(tab) == [(3, 0), (0, 0)]
  expect tab.is_visible("There are 29 moves, but turn the ball and only 15 differ.")
}

test "the numbers stay with first and second, and a computer that's given none never pulls" {
  set_time_limit(240s)
  (name, manner) = each(("Crane", "steady"), ("Boat", "gentle"), ("Dragon", "fierce"))
  tab = open_welcome()
  tab.set_frame_rate(2)
  for label in [
    "0 pulls for Coral",
    "2 pulls for Indigo",
    "Amber & Teal",
    "{name} {manner}",
    "Go second",
  ] {
    tab.click(label)
  }

  expect chosen(tab) == ["0 pulls for Amber", "2 pulls for Teal"]
  tab.click("Start folding")
  wait(2s)
  expect tab.texts(css(".player h3, .pulls"))
    == ["{name} Amber", "0 pulls left", "You Teal", "2 pulls left"]
  tab.click("Rules")
  expect tab.has_text(css(".rules"), "Amber gets 0 pulls and Teal gets 2 pulls.")
  tab.click("Close")
  for _ in 0..10 {
    play_on_map(tab, driver.empty_slots(tab)[0])
    wait(1s)
    expect headline(tab) == "Your turn" and report(tab).starts_with("{name} inserted ")
  }

  expect driver.empty_slots(tab).size == 9
}

test "the numbers outlast a reload, and new ones change nothing until the game is started" {
  set_time_limit(120s)
  tab = open_welcome()
  for label in ["2 pulls for Coral", "1 pull for Indigo", "Start folding"] { tab.click(label) }
  play_on_map(tab, "AB AB")
  tab.reload()
  expect pulls_left(tab) == ["2 pulls left", "0 pulls left"]
  for (button, first, second) in [("Back to your game", 2, 0), ("Start over", 3, 3)] {
    tab.click("New game")
    expect chosen(tab) == ["2 pulls for Coral", "1 pull for Indigo"]
    for label in three_for_both { tab.click(label) }
    tab.click(button)
    expect pulls_left(tab) == ["{first} pulls left", "{second} pulls left"]
  }
}

test "an older page's game began with three each, and an empty ball's hint has known figures" {
  set_time_limit(120s)
  saved = `{"setup":{"papers":"sunset","opponent":"friend","seat":"first"},"moves":[0,1,2,2]}`
  tab = driver.open_saved(saved)
  expect pulls_left(tab) == ["3 pulls left", "2 pulls left"] and hands(tab) == [(3, 0), (3, 1)]
  tab.click("New game")
  expect chosen(tab) == three_for_both
  tab.click("Start over")
  ask_for_hint(tab)
  expect hint(tab)[0] == "Try AB. 29 others are as good."
  expect hint(tab)[2..] == ["7", "400,053", "1,448"]
}

test "a game that another tab starts brings its pulls, and drops a hint that was about others" {
  set_time_limit(120s)
  tab = driver.resume_game("", pulls: (0, 0))
  ask_for_hint(tab)
  expect hint(tab).size == 5
  other = open_tab("/")
  for label in ["New game", "1 pull for Indigo", "Start folding"] { other.click(label) }
  expect hint(tab) == []
  play_on_map(other, "AB")
  play_on_map(tab, "AB")
  expect hands(tab) == [(0, 0), (1, 1)] and hands(other) == hands(tab)
}

test "on a phone, both numbers can be set by finger, and by keyboard alone" {
  set_time_limit(120s)
  (width, height) = each((360, 640), (568, 320))
  tab = open_welcome()
  tab.resize(width, height)
  expect not tab.overflows_horizontally(css("html"))
  expect tab.bounding_boxes(css(".allowance button")).all(box => min(box.width, box.height) >= 40.0)
  tab.tap("1 pull for Coral")
  tab.tap("0 pulls for Indigo")
  expect chosen(tab) == ["1 pull for Coral", "0 pulls for Indigo"]

  tab.reload()
  for (label, key) in [
    ("2 pulls for Coral", "space"), ("1 pull for Indigo", "enter"), ("Start folding", "enter"),
  ] {
    for _ in 0..20 {
      if not tab.is_focused(label) { tab.press("tab") }
    }

    tab.press(key)
  }

  expect pulls_left(tab) == ["2 pulls left", "1 pull left"]
}

test "on a desktop, both numbers and the button that starts show with no scrolling" {
  tab = open_tab("/")
  tab.resize(1200, 800)
  boxes = tab.bounding_boxes(css(".allowance legend, .allowance button, .primary"))
  expect boxes.size == 11 and boxes.all(box => driver.is_inside(box, 1200, 800))
}
