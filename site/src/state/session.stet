// The game that's being played. It's kept in the browser, and is the same in every tab.
import ../record/finished
import ../record/saved { Saved }
import ../record/setup { Setup }
import ../rules/ball { Unit }
import ../rules/game { Game }
import ./saving
import ./shelf

pub live has_started = saving.newest.setup is not none
pub live setup = saving.newest.setup else Setup {}
pub live current = Game(@setup.allowance, saving.newest.moves)
pub live now = @current.now
pub live is_computers_turn = @setup.is_computer(@now.mover) and not @now.is_complete()

// This changes with every save, even a new game that looks just like the one before.
pub live revision = saving.newest

pub fn start(chosen: Setup) { saving.save_new_game(chosen) }

fn change_to(changed: Saved) {
  if saving.save_unless_overtaken(changed) { shelve_what_was_finished_here() }
}

fn change_moves_to(moves: [Unit]) { change_to(saving.next(saving.newest.setup, moves)) }

pub fn can_play(unit: Unit) -> Bool { not @is_computers_turn and @now.allows(unit) }

pub fn play(unit: Unit) {
  // Otherwise a double click would insert a unit for one player, and pull it for the other.
  is_repeat = settle.running and @current.moves.last() == unit
  if is_repeat or not can_play(unit) { return }
  change_moves_to(@current.moves + [unit])
  settle()
}

action settle() {
  restart if running

  await sleep(500ms)
}

// Every window that's showing this game makes the same choice.
pub fn choose_for_computer(good_moves: [Unit]) -> Unit { saving.newest.choice(good_moves) }

pub fn play_for_computer(unit: Unit) { change_to(saving.newest.answered(unit)) }

live undoer = if @setup.opponent == :friend { @now.mover.rival() } else { @setup.seat }
live moves_after_undo = @current.before_last_move_by(@undoer)
pub live can_undo = @moves_after_undo is not none

pub fn undo() { change_moves_to(@moves_after_undo else return) }

// A finished game reaches the shelf in two ways, and neither can do the other's job:
// - Finishing it here shelves it, even if it was once removed.
// - Finding it finished shelves it only if the shelf has never had it, or a reload would undo
//   Remove. That's for a game that an older page finished, or that the shelf failed to store.
live result = finished.of(@setup, @current.moves)

fn shelve_what_was_finished_here() { shelf.keep(@result else return) }

task shelve_what_is_found {
  restart on @result

  shelf.keep_if_new(@result else return)
}
