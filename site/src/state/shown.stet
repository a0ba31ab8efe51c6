// The game that's on the screen: a replay while one is open, and otherwise the person's own.
import ../record/finished { Finished }
import ../record/naming { Names }
import ../rules/ball { Unit }
import ../rules/position { Player }
import ./session

// `move` is how many of the game's moves have been made.
pub data Replay { played: Finished, move: Int } where 0 <= move <= played.game.moves.size

pub var replay: Replay? = none

pub live is_replay = @replay is not none
pub live setup = @replay?.played.setup else session.setup
pub live papers = @setup.papers
pub live allowance = @setup.allowance
pub live names = Names { setup: @setup, voice: if @is_replay { :on_record } else { :own_game } }
pub live game = if @replay is some(open) { open.played.up_to(open.move) } else { session.current }
pub live now = @game.now

// All of the game, whichever move of a replay is showing.
pub live whole_game = @replay?.played.game else session.current
pub live end = @whole_game.now

pub live is_computers_turn = not @is_replay and session.is_computers_turn

pub fn open(played: Finished, move: Int) { @replay = Replay { played, move } }

pub fn close() { @replay = none }

pub fn paper_name(player: Player) -> Str { @papers.of_player(player).title }

pub fn can_play(unit: Unit) -> Bool { not @is_replay and session.can_play(unit) }

pub fn play(unit: Unit) {
  if not @is_replay { session.play(unit) }
}
