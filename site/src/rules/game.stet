// A whole game. It's kept as its moves, so even one that's read from storage has passed the rules.
import ./ball { Unit }
import ./position { Player, Position }

pub type Game { pub readonly moves: List<Unit> = [], pub readonly now: Position = Position {} }

pub type Outcome = won(Player) | drawn

pub fn Game.new(moves: [Unit]) -> Game {
  var game = Game {}
  game.play(moves)
  game
}

// Plays the moves in order, and stops at the first that isn't allowed.
fn Game.play(edit self, moves: [Unit]) {
  // Whatever anyone tries, and for however long, a locked unit stays where it is.
  claim every unit: Unit {
    if old @now.slots[unit] is :locked(_) { @now.slots[unit] == old @now.slots[unit] }
  }

  for move in moves {
    if not @now.allows(move) { return }
    @now = @now.after(move)
    @moves.push(move)
  }
}

pub fn Game.outcome(self) -> Outcome? {
  claim (result is none) == not @now.is_complete()
  claim every player: Player {
    (result == Outcome.won(player))
      == (@now.is_complete() and @now.score(player) > @now.score(player.rival()))
  }

  if not @now.is_complete() { return none }
  lead = @now.score(:first) - @now.score(:second)
  if lead > 0 { :won(:first) } else if lead < 0 { :won(:second) } else { :drawn }
}

// The moves from before the latest one that `player` made, or none if they haven't moved.
pub fn Game.before_last_move_by(self, player: Player) -> List<Unit>? {
  taken_back = if @now.mover == player { 2 } else { 1 }
  if @moves.size < taken_back { return none }
  @moves[..@moves.size - taken_back].list()
}

// A bar can't leave anyone stuck: after a move, the ball is complete or has a slot that's open.
pub proof fn play_can_always_go_on(start: Position, move: Unit) {
  require start.allows(move) and not start.is_complete()
  claim start.after(move).is_complete() or any unit: Unit { start.after(move).slots[unit] == :open }
}
