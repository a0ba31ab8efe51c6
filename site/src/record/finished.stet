// A game that was played to its end. The shelf, a replay and a link hold nothing else.
import ../rules/ball { Unit }
import ../rules/game { Game }
import ../rules/position { opening }
import ./setup { Setup }

pub type Finished { pub readonly setup: Setup, pub readonly game: Game }
  claim @game.now.is_complete() and @game.allowance == @setup.allowance
  // Side doesn't count between friends, so it can't tell two of their games apart.
  claim @setup.opponent != :friend or @setup.seat == :first

pub fn of(setup: Setup, moves: [Unit]) -> Finished? {
  // It takes every whole game, and never cuts one short or mends it.
  claim (result is not none)
    == (opening(setup.allowance).after_all(moves) is some(end) and end.is_complete())
  claim if result is some(it) {
    it.game.moves == moves
      and it.setup.papers == setup.papers
      and it.setup.opponent == setup.opponent
      and it.setup.allowance == setup.allowance
      and (setup.opponent == :friend or it.setup.seat == setup.seat)
  }

  played = Game(setup.allowance, moves)
  if played.moves.size < moves.size or not played.now.is_complete() { return none }
  seat = if setup.opponent == :friend { :first } else { setup.seat }
  Finished { setup: Setup { ..setup, seat }, game: played }
}

// The game as it stood after this many moves.
pub fn Finished.up_to(self, move: Int) -> Game {
  require 0 <= move <= @game.moves.size
  claim result.moves == @game.moves[..move] and result.allowance == @setup.allowance

  earlier = Game(@game.allowance, @game.moves[..move])
  proof position.locks_outlast_any_moves(
    opening(@game.allowance),
    @game.moves,
    min(earlier.moves.size + 1, move),
  )
  earlier
}

pub fn Finished.which_moves_are_pulls(self) -> List<Bool> {
  List.filled_by(@game.moves.size, turn => @up_to(turn).now.ruling(@game.moves[turn]) == :pull)
}
