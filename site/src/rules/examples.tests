// Ways for tests to set up a position.
import ./ball { Unit }
import ./position { Allowance, Position, opening, three_each }

pub fn unit(name: Str) -> Unit { ball.unit_named(name) else panic("no unit is named {name}") }

pub fn units(names: Str) -> List<Unit> { ball.units_named(names) }

// The position after moves such as "AB KL AC".
pub fn played(names: Str) -> Position {
  var reached = opening(three_each)
  for move in units(names) { reached = reached.after(move) }
  reached
}

// Plays a game in which each of the choices picks one of the moves that are allowed.
pub fn wandered(choices: [u8]) -> Position {
  var reached = opening(three_each)
  for choice in choices {
    if reached.is_complete() { break }
    moves = reached.moves()
    reached = reached.after(moves[Int(choice) % moves.size])
  }

  reached
}

pub fn first_moves(game: Str, count: Int) -> Text { game.words().list()[..count].join(" ") }

pub fn without_first(game: Str, count: Int) -> Text { game.words().list()[count..].join(" ") }

pub fn all_but_last(game: Str) -> Text { first_moves(game, units(game).size - 1) }

// A whole game. The first player takes A, B, C, D, E, F and G, and so wins by 7 to 5.
pub const seven_to_five =
  "AB AE AC AF AD BF BC BK BG CH CG CD DE DH DI GH EF EI EJ GL FJ HI FK JL " + "GK IJ IL JK HL KL"

// Each player spends all three pulls, which leaves only AB in, with Indigo to play.
pub const every_pull_spent = "KL KL JL JL IL IL AB KL KL JL JL IL IL"

// The ball of `seven_to_five`, but with every pull spent and KL left for Indigo to fill.
pub const one_slot_left = "{every_pull_spent} {without_first(all_but_last(seven_to_five), 1)}"

// Coral is to play, with BG, DE, GK, IL, JL and KL empty. Every pull is spent, so a hint is quick.
pub const six_slots_left =
  "{every_pull_spent} AC AD AE AF BC BF BK CD CG CH DH DI EF EI EJ FJ FK GH GL HI HL IJ JK"

// A draw in 38 moves. Its fifteenth pulls out BF, and Indigo could have won at its last.
pub const six_all = "BC BF FJ GH GK GL AC DI IL KL CD IJ EI JK BF EJ HI CG AD "
  + "AF AF AE AF EF AE FK DH HL DE CH JL GK BG GK AB AE BF BK"

// The same game, but Indigo finds that win, by 7 to 5 in 40 moves.
pub const five_to_seven = "{all_but_last(six_all)} BF BK BF"

// What follows the "#" in a game's link.
pub fn link(moves: Str, setup: Str = "coral-friend-first") -> Text {
  "{setup}-{moves.replace(" ", "-")}"
}

// The moves of a whole game, each picked by one of the choices.
pub fn whole_game(choices: [u8; 42], allowance: Allowance = three_each) -> List<Unit> {
  var reached = opening(allowance), made = List<Unit>()
  for choice in choices {
    if reached.is_complete() { break }
    moves = reached.moves()
    made.push(moves[Int(choice) % moves.size])
    reached = reached.after(made[made.size - 1])
  }

  made
}
