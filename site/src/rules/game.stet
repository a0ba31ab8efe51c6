// A whole game. It's kept as its moves, so even one that's read from storage has passed the rules.
import ./ball { Point, Unit }
import ./position { Allowance, Player, Position, opening }

pub type Game {
  pub readonly allowance: Allowance,
  pub readonly moves: List<Unit> = [],
  pub readonly now: Position,
}
  claim opening(@allowance).after_all(@moves) == @now

pub type Outcome = won(Player) | drawn

pub fn Game.new(allowance: Allowance, moves: [Unit]) -> Game {
  claim result.allowance == allowance

  // It keeps the moves up to the first that isn't allowed.
  claim result.moves.size <= moves.size and result.moves == moves[..result.moves.size]
  claim result.moves.size == moves.size or not result.now.allows(moves[result.moves.size])

  var game = Game { allowance, now: opening(allowance) }
  game.play(moves)
  game
}

// Plays the moves in order, and stops at the first that isn't allowed.
fn Game.play(edit self, moves: [Unit]) {
  claim @allowance == old @allowance

  // Whatever anyone tries, and for however long, a locked unit stays where it is.
  claim every unit: Unit {
    if old @now.slots[unit] is :locked(_) { @now.slots[unit] == old @now.slots[unit] }
  }

  claim any played in 0..=moves.size {
    @moves == old @moves + moves[..played]
      and (played == moves.size or not @now.allows(moves[played]))
  }

  for move in moves {
    if not @now.allows(move) { return }
    @now = @now.after(move)
    @moves.push(move)
  }
}

pub fn Game.outcome(self) -> Outcome? {
  claim (result is none) == not @now.is_complete()
  claim every player: Player {
    (result == Outcome.won(player))
      == (@now.is_complete() and @now.score(player) > @now.score(player.rival()))
  }

  if not @now.is_complete() { return none }
  lead = @now.score(:first) - @now.score(:second)
  if lead > 0 { :won(:first) } else if lead < 0 { :won(:second) } else { :drawn }
}

// The moves from before the latest one that `player` made, or none if they haven't moved.
pub fn Game.before_last_move_by(self, player: Player) -> List<Unit>? {
  claim (result is none) == every turn in 0..@moves.size { mover_at(turn) != player }
  claim if result is some(kept) {
    kept.size < @moves.size
      and kept == @moves[..kept.size]
      and mover_at(kept.size) == player
      and every later in kept.size + 1..@moves.size { mover_at(later) != player }
  }

  proof players_take_turns(@allowance, @moves)
  taken_back = if @now.mover == player { 2 } else { 1 }
  if @moves.size < taken_back { return none }
  @moves[..@moves.size - taken_back].list()
}

// A bar can't leave anyone stuck: after a move, the ball is complete or has a slot that's open.
pub proof fn play_can_always_go_on(start: Position, move: Unit) {
  require start.allows(move) and not start.is_complete()
  claim start.after(move).is_complete() or any unit: Unit { start.after(move).slots[unit] == :open }
}

pub proof fn a_game_ends_within_42_moves(game: Game) {
  claim game.now.is_lawful() and game.moves.size <= 42

  // There's a move for as long as the ball is unfinished, and then each player has fifteen units.
  claim game.now.moves().is_empty() == game.now.is_complete()
  claim if game.now.is_complete() {
    every player: Player { game.now.units_of(player) == 15 }
  }

  position.no_game_outlasts_the_longest_finish(opening(game.allowance), game.moves)
  position.play_stops_when_the_ball_is_complete(game.now)
}

// The computer's moves go through a Game too, so this holds whoever is playing.
pub proof fn nobody_pulls_more_than_they_were_given(game: Game, player: Player) {
  given = if player == :first { game.allowance.first } else { game.allowance.second }
  made = pulls_made(opening(game.allowance), game.moves, player)
  claim made <= given

  // Nor are they kept from any: what they have left is all the rest.
  claim game.now.pulls_left(player) == given - made

  each_pull_is_paid_for(opening(game.allowance), game.moves, player)
}

// Nothing but the position goes into a ruling, a move or a search, so this settles how a game with
// three each is played and hinted.
pub proof fn three_each_opens_an_empty_ball_with_three_pulls_a_side(unit: Unit) {
  start = opening(position.three_each)
  claim start.slots[unit] == :open and start.mover == :first
  claim start.first_pulls == 3 and start.second_pulls == 3
}

// The page works each position out afresh from the saved moves. So this compares any game with any
// other that begins with the same pulls and moves.
pub proof fn locks_and_seals_are_for_good(game: Game, later: Game, point: Point) {
  require later.allowance == game.allowance
  require later.moves.size >= game.moves.size and later.moves[..game.moves.size] == game.moves
  claim later.now.keeps_the_locks_of(game.now)
  claim if game.now.is_sealed(point) {
    later.now.is_sealed(point) and later.now.claimant(point) == game.now.claimant(point)
  }

  position.locks_outlast_any_moves(opening(game.allowance), later.moves, game.moves.size)
  if game.now.is_sealed(point) {
    position.a_seal_lasts_while_its_locks_do(game.now, later.now, point)
  }
}

// The diagram colors each unit by its owner on the finished ball.
pub proof fn a_finished_ball_has_the_colors_that_were_played(game: Game, unit: Unit) {
  require game.now.is_complete()
  claim game.now.slots[unit].owner() is some(player) and last_to_play(game.moves, unit) == player

  a_unit_belongs_to_whoever_played_it(game.allowance, game.moves, unit)
}

pub spec fn mover_at(turn: Int) -> Player {
  if turn % 2 == 0 { :first } else { :second }
}

proof fn players_take_turns(allowance: Allowance, moves: [Unit]) {
  claim if opening(allowance).after_all(moves) is some(end) { end.mover == mover_at(moves.size) }

  if moves.size > 0 { players_take_turns(allowance, moves[..moves.size - 1]) }
}

// How many of this player's moves took a unit out. It looks at the ball, and not at the pulls left.
pub spec fn pulls_made(start: Position, moves: [Unit], player: Player) -> Int {
  last = moves.last() else return 0
  earlier = moves[..moves.size - 1]
  is_pull =
    start.after_all(earlier) is some(at) and at.mover == player and at.slots[last].is_filled()
  pulls_made(start, earlier, player) + Int(is_pull)
}

proof fn each_pull_is_paid_for(start: Position, moves: [Unit], player: Player) {
  claim if start.after_all(moves) is some(end) {
    end.pulls_left(player) == start.pulls_left(player) - pulls_made(start, moves, player)
  }

  if moves.size > 0 {
    each_pull_is_paid_for(start, moves[..moves.size - 1], player)
  }
}

// Whoever made the latest of the moves that name this unit.
pub spec fn last_to_play(moves: [Unit], unit: Unit) -> Player? {
  last = try moves.last()
  if last == unit { mover_at(moves.size - 1) } else { last_to_play(moves[..moves.size - 1], unit) }
}

proof fn a_unit_belongs_to_whoever_played_it(allowance: Allowance, moves: [Unit], unit: Unit) {
  claim if opening(allowance).after_all(moves) is some(end) and end.slots[unit].is_filled() {
    end.slots[unit].owner() == last_to_play(moves, unit)
  }

  if moves.size > 0 {
    a_unit_belongs_to_whoever_played_it(allowance, moves[..moves.size - 1], unit)
    players_take_turns(allowance, moves[..moves.size - 1])
  }
}
