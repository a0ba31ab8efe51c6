import test_tabs { BrowserTab, css, wait }
import ../driver { is_inside, resume_game, the_ball, the_map }
import ../rules/examples

with test_tabs

// The ball, whose turn it is and both scores show together, with no scrolling.
fn expect_game_in_view(tab: BrowserTab, width: Int, height: Int) {
  boxes = tab.bounding_boxes(css("#ball, .news h2, .player"))
  expect boxes.size == 4 and tab.count(css(".total")) == 2
  for box in boxes {
    expect is_inside(box, width, height)
    expect boxes.count(other => other.overlaps(box)) == 1
  }

  picture = tab.bounding_box(the_ball)
  expect picture.width >= 260.0 and picture.height == picture.width
  expect not tab.overflows_horizontally(css("html, .player"))
}

test "a phone held sideways shows the game at once, and scrolls down to the rest" {
  (width, height) = each((844, 390), (667, 375))
  tab = resume_game("AB AC AD AD")
  tab.resize(width, height)
  expect driver.headline(tab) == "Coral to play"
  expect_game_in_view(tab, width, height)

  var unseen: List<Text> = [
    "Rules",
    "New game",
    "Turn over",
    "Undo",
    "Hint",
    the_map,
    css(".inspector"),
    css(".advice"),
  ]
  for _ in 0..40 {
    unseen.retain(target => not is_inside(tab.bounding_box(target), width, height))
    tab.scroll_by(css("html"), 0.0, 20.0)
    wait(100ms)
  }

  expect unseen == []
}

test "every size of phone, held sideways, shows every stage of a game at once" {
  set_time_limit(120s)
  (moves, against) = each(
    ("", "friend"),
    ("", "dragon"),
    ("AB", "dragon"),
    (examples.one_slot_left, "friend"),
    (examples.seven_to_five, "dragon"),
  )
  tab = resume_game(moves, against: against)
  for width in [568, 667, 740, 844, 960] {
    for height in [320, 360, 390, 440, 480] {
      tab.resize(width, height)
      expect_game_in_view(tab, width, height)
    }
  }
}

test "the scores are above the ball on an upright phone, and beside it on a desktop" {
  tab = resume_game("AB AC AD AD")
  tab.resize(390, 844)
  above = tab.bounding_box(css(".scores"))
  expect above.y + above.height <= tab.bounding_box(the_ball).y
  tab.resize(1280, 800)
  beside = tab.bounding_box(css(".scores"))
  expect beside.x + beside.width <= tab.bounding_box(the_ball).x
}

type Placing = above | beside | overlapping

// Where the scores are from the ball, in a window that's 320 high and this wide.
fn scores_at(tab: BrowserTab, width: Int) -> Placing {
  tab.resize(width, 320)
  (scores, picture) = (tab.bounding_box(css(".scores")), tab.bounding_box(the_ball))
  if scores.y + scores.height <= picture.y { return :above }
  if scores.x + scores.width <= picture.x { :beside } else { :overlapping }
}

test "held sideways, a replay has its scores beside the ball in a narrower window than a game does" {
  tab = resume_game(examples.seven_to_five)
  expect [500, 540, 568].map(width => scores_at(tab, width)) == [:above, :above, :beside]
  tab.click("Shelf")
  tab.click(css(".entry .open"))
  expect [500, 540, 568].map(width => scores_at(tab, width)) == [:above, :beside, :beside]
}
