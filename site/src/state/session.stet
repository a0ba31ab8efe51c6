// The game that's being played. It's kept in the browser, and is the same in every tab.
import ../record/finished
import ../record/saved { Saved }
import ../record/setup { Setup }
import ../rules/ball { Unit }
import ../rules/game { Game }
import ../rules/position { Player }
import ./saving
import ./shelf

pub live has_started = saving.newest.setup is not none
pub live setup = saving.newest.setup else Setup {}
pub live current = Game(@setup.pulls, saving.newest.moves)
pub live now = @current.now
pub live is_computers_turn = is_solo(@now.mover.rival()) and not @now.is_complete()

live result = finished.of(@setup, @current.moves)

// An older page may have finished the game, or the shelf may have failed to store it.
task shelve_what_is_found {
  restart on @result

  shelf.adopt(@result else return)
}

// Whether this player is a person who's facing the computer.
pub fn is_solo(player: Player) -> Bool { @setup.opponent != :friend and player == @setup.seat }

pub fn start(chosen: Setup) {
  saving.catch_up()
  saving.save(saving.next(chosen, []))
}

// If another tab has just changed the game, its change stands.
fn save(changed: Saved) {
  seen = saving.newest
  saving.catch_up()
  if saving.newest != seen { return }
  saving.save(changed)
  if @result is some(played) { shelf.keep(played) }
}

fn save_moves(moves: [Unit]) { save(saving.next(saving.newest.setup, moves)) }

pub fn can_play(unit: Unit) -> Bool { not @is_computers_turn and @now.allows(unit) }

pub fn play(unit: Unit) {
  // Otherwise a double click would insert a unit for one player, and pull it for the other.
  is_repeat = settle.running and @current.moves.last() == unit
  if is_repeat or not can_play(unit) { return }
  save_moves(@current.moves + [unit])
  settle()
}

pub fn play_for_computer(unit: Unit) { save(saving.newest.answered(unit)) }

action settle() {
  restart if running

  await sleep(500ms)
}

live undoer = if @setup.opponent == :friend { @now.mover.rival() } else { @setup.seat }
live moves_after_undo = @current.before_last_move_by(@undoer)
pub live can_undo = @moves_after_undo is not none

pub fn undo() { save_moves(@moves_after_undo else return) }
