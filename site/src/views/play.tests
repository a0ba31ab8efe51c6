import test_tabs { BoundingBox, BrowserTab, css, wait }
import ../driver { resume_game, the_ball, the_map }

with test_tabs

fn is_inside(box: BoundingBox, width: Int, height: Int) -> Bool {
  0.0 <= box.x <= F64(width) - box.width and 0.0 <= box.y <= F64(height) - box.height
}

// The ball, whose turn it is and both scores show together, with no scrolling.
fn expect_game_in_view(tab: BrowserTab, width: Int, height: Int) {
  boxes = tab.bounding_boxes(css("#ball, .news h2, .player"))
  expect boxes.size == 4 and tab.count(css(".total")) == 2
  for box in boxes {
    expect is_inside(box, width, height)
    expect boxes.count(other => other.overlaps(box)) == 1
  }

  picture = tab.bounding_box(the_ball)
  expect picture.width >= 260.0 and picture.height == picture.width
  expect not tab.overflows_horizontally(css("html, .player"))
}

test "a phone held sideways shows the game at once, and scrolls down to the rest" {
  (width, height) = each((844, 390), (667, 375))
  tab = resume_game("AB AC AD AD")
  tab.resize(width, height)
  expect driver.headline(tab) == "Coral to play"
  expect_game_in_view(tab, width, height)

  var unseen: List<Text> = [
    "Rules",
    "New game",
    "Turn over",
    "Undo",
    "Hint",
    the_map,
    css(".inspector"),
    css(".advice"),
  ]
  for _ in 0..40 {
    unseen.retain(target => not is_inside(tab.bounding_box(target), width, height))
    tab.scroll_by(css("html"), 0.0, 20.0)
    wait(100ms)
  }

  expect unseen == []
}
