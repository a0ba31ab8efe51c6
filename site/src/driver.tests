// Steps and questions that the page tests share.
import json { Json }
import test_tabs { BoundingBox, BrowserTab, TestColor, css, open_blank_tab, open_tab, wait }
import ./record/shelving { Entry }
import ./rules/ball
import ./rules/examples
import ./shape/flat
import ./shape/solid
import ./shape/space { Spot }
import ./state/camera

pub const the_ball = css("#ball")
pub const the_map = css("#map")

pub fn open_game(against: Str = "A friend on this screen") -> BrowserTab {
  tab = open_tab("/")
  tab.set_frame_rate(10)
  tab.click(against)
  tab.click("Start folding")
  tab
}

// These don't use the page's own types, so a change to those can't change what the tests store.
data SavedPulls is Json { first: Int, second: Int }
data SavedSetup is Json { opponent: Text, seat: Text?, papers: Text?, pulls: SavedPulls? }

// A save as an older page wrote it. It has no stamp, and leaves out the choices that aren't given.
pub fn saved_game(
  moves: Str,
  against: Str = "friend",
  seat: Str? = none,
  papers: Str? = none,
  pulls: (Int, Int)? = none,
) -> Text {
  numbers = pulls.map(((first, second)) => SavedPulls { first, second })
  setup = SavedSetup {
    opponent: against,
    seat: seat?.text(),
    papers: papers?.text(),
    pulls: numbers,
  }

  json.fill(`{"setup": ?, "moves": ?}`, setup, examples.units(moves))
}

// Opens a saved game, which is quicker than playing up to it.
pub fn resume_game(
  moves: Str,
  against: Str = "friend",
  seat: Str? = none,
  pulls: (Int, Int)? = none,
  browser: Str = "tab",
) -> BrowserTab {
  open_saved(saved_game(moves, against: against, seat: seat, pulls: pulls), browser: browser)
}

// Opens the page with this text as its saved game, whatever the text is.
pub fn open_saved(saved: Str, browser: Str = "tab") -> BrowserTab {
  tab = open_blank_tab(browser: browser)
  tab.store(:local, "game", saved)
  tab.visit("/")
  tab.set_frame_rate(10)
  tab
}

// All that the browser has in localStorage.
pub type Texts = Map<Text, Text?>

pub fn texts_of(tab: BrowserTab) -> Texts {
  Map.of(tab.stored_keys(:local), key => (key, tab.stored(:local, key)))
}

// A tab in another browser hears these as it would another window's saves.
pub fn deliver(texts: Texts, to: BrowserTab) {
  for key, text in texts { to.store(:local, key, text) }
}

pub fn start_again(tab: BrowserTab) {
  tab.click("New game")
  tab.click(css("form .primary"))
}

// Whose turn it is, the last move, the pulls and every slot.
pub fn game_in(tab: BrowserTab) -> List<Text> { tab.texts(css(".news, .pulls, option")) }

// The names of the empty slots, in alphabetical order.
pub fn empty_slots(tab: BrowserTab) -> List<Text> {
  tab.texts(css("option")).filter_map(option => option.strip_suffix(": empty")?.text())
}

// Plays in the first empty slot, by the inspector's list and button.
pub fn insert(tab: BrowserTab) {
  name = empty_slots(tab)[0]
  tab.type("Unit to inspect", "{name}: empty")
  tab.click("Insert {name}")
}

pub fn ask_for_hint(tab: BrowserTab) {
  tab.click("Hint")
  wait(1s)
}

// The hint's suggestion, its verdict and then its three figures, or nothing if none is showing.
pub fn hint(tab: BrowserTab) -> List<Text> { tab.texts(css(".suggestion, .verdict, dd")) }

// Puts a game on the shelf, as another tab would.
pub fn shelve(tab: BrowserTab, link: Str, place: Int = 1) {
  tab.store_file("shelf/{link}", json.encode(Entry.kept(place)).bytes)
}

// Shelves a game, and opens it from there.
pub fn replay(tab: BrowserTab, moves: Str, setup: Str = "coral-friend-first") {
  shelve(tab, examples.link(moves, setup: setup))
  tab.click("Shelf")
  tab.click(css(".entry .open", showing: "{examples.units(moves).size} moves"))
}

pub fn go_to_move(tab: BrowserTab, number: Int) {
  tab.click(if number == 0 { "First" } else { css("#move-{number}") })
}

pub fn move_count(tab: BrowserTab) -> Text { tab.texts(css(".count")).join("") }

// The result and the length of each game on the shelf that's showing.
pub fn entries(tab: BrowserTab) -> List<Text> { tab.texts(css(".entry b, .entry .length")) }

pub fn report(tab: BrowserTab) -> Text { tab.texts(css(".news p")).join("") }

pub fn headline(tab: BrowserTab) -> Text { tab.texts(css(".news h2")).join("") }

pub fn pulls_left(tab: BrowserTab) -> List<Text> { tab.texts(css(".pulls")) }

// How many hands each player's card has, and how many of those are faded.
pub fn hands(tab: BrowserTab) -> List<(Int, Int)> {
  [
    (tab.count(css(".first .pulls svg")), tab.count(css(".first .spent svg"))),
    (tab.count(css(".second .pulls svg")), tab.count(css(".second .spent svg"))),
  ]
}

// Where a unit is drawn until the ball is turned.
pub fn on_ball(name: Str) -> Spot {
  solid.project(camera.opening_pose, solid.middle(examples.unit(name)) * 0.85)
}

pub fn on_map(name: Str) -> Spot { flat.project(solid.middle(examples.unit(name))) }

pub fn pixel(tab: BrowserTab, target: Str, spot: Spot) -> (F64, F64) {
  half = tab.bounding_box(target).width / 2.0
  ((spot.x + 1.0) * half, (spot.y + 1.0) * half)
}

pub fn point_to(tab: BrowserTab, target: Str, spot: Spot) {
  (x, y) = pixel(tab, target, spot)
  tab.point_at(target, x, y)
}

pub fn click_at(tab: BrowserTab, target: Str, spot: Spot) {
  point_to(tab, target, spot)
  tab.pointer_down()
  tab.pointer_up()
}

// Puts a finger down, and leaves it there.
pub fn touch_at(tab: BrowserTab, target: Str, spot: Spot) {
  (x, y) = pixel(tab, target, spot)
  tab.finger_down(target, x, y)
}

pub fn tap_at(tab: BrowserTab, target: Str, spot: Spot) {
  (x, y) = pixel(tab, target, spot)
  tap_pixel(tab, target, x, y)
}

pub fn tap_pixel(tab: BrowserTab, target: Str, x: F64, y: F64) {
  tab.finger_down(target, x, y)
  tab.finger_up()
}

// The ball mustn't have been turned, and the units have to be on its near side.
pub fn play_on_ball(tab: BrowserTab, names: Str) {
  for name in names.words() {
    click_at(tab, the_ball, on_ball(name))
    wait(700ms)
  }
}

// This reaches any unit, and turns the ball to each.
pub fn play_on_map(tab: BrowserTab, names: Str) {
  for name in names.words() {
    click_at(tab, the_map, on_map(name))
    wait(1s)
  }

  tab.hover(css("h1"))
}

// The unit in the middle of the ball, as the inspector names it when the pointer is there.
pub fn in_front(tab: BrowserTab) -> Text {
  point_to(tab, the_ball, Spot {})
  name = tab.value("Unit to inspect")
  tab.hover(css("h1"))
  name
}

pub fn is_inside(box: BoundingBox, width: Int, height: Int) -> Bool {
  0.0 <= box.x <= F64(width) - box.width and 0.0 <= box.y <= F64(height) - box.height
}

pub type Look = coral | indigo | blank

pub fn look_at(tab: BrowserTab, target: Str, spot: Spot) -> Look {
  (x, y) = pixel(tab, target, spot)
  color: TestColor = tab.color_at(target, x, y)
  if color.r > color.g + 50 { :coral } else if color.b > color.r + 25 { :indigo } else { :blank }
}

// The names of all the units that the map paints in a color.
pub fn painted(tab: BrowserTab, look: Look) -> Text {
  ball.units.map(ball.unit_name)
    .filter(name => look_at(tab, the_map, on_map(name)) == look)
    .join(" ")
}
