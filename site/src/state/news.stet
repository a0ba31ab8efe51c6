// The game in words.
import ../record/finished { Finished }
import ../record/naming { Name, Names }
import ../record/setup { Setup }
import ../rules/ball { Unit }
import ../rules/game { Game }
import ../rules/position { Position, three_each }
import ./shown

// Whose turn it is, or how the game ended.
pub fn headline(game: Game, names: Names) -> Text {
  match game.outcome() {
    none => turn_of(names.of_player(game.now.mover))
    some(:drawn) => "A draw, six all"
    some(:won(player)) => {
      winner = names.of_player(player)
      verb = if winner.called == :you { "win" } else { "wins" }
      "{winner.title} {verb}, {game.now.score(player)} to {game.now.score(player.rival())}"
    }
  }
}

fn turn_of(mover: Name) -> Text {
  match mover.called {
    :you => "Your turn"
    :computer => "{mover.title} is thinking…"
    :paper => "{mover.title} to play"
  }
}

// A shelf entry is headed as its replay is.
pub fn result_of(played: Finished) -> Text {
  headline(played.game, Names { setup: played.setup, voice: :on_record })
}

pub fn cast_of(chosen: Setup) -> Text {
  if chosen.opponent == :friend { return "Between friends" }
  "{chosen.opponent.title} played {chosen.papers.of_player(chosen.seat.rival()).title}"
}

// Three each goes without saying.
pub fn describe_allowance(chosen: Setup) -> Text? {
  if chosen.allowance == three_each { return none }
  (papers, allowance) = (chosen.papers, chosen.allowance)
  "Pulls: {papers.first.title} {allowance.first}, {papers.second.title} {allowance.second}"
}

pub fn last_move() -> Text {
  moves = shown.game.moves
  if shown.is_replay and moves.is_empty() { return "The ball is empty. Drag it to turn it." }
  move =
    moves.last() else return "Drag the ball to turn it, and choose any diamond to insert a unit."
  before = Game(shown.game.allowance, moves[..moves.size - 1]).now
  verb = if before.ruling(move) == :pull { "pulled out" } else { "inserted" }
  effects = effects_of(before, move)
  ending = if effects.is_empty() { "" } else { ", which {listed(effects)}" }
  "{shown.names.of_player(before.mover).title} {verb} {ball.unit_name(move)}{ending}."
}

fn effects_of(before: Position, move: Unit) -> List<Text> {
  after = before.after(move)
  locked = ball.units.filter(
    unit => after.slots[unit] is :locked(_) and after.slots[unit] != before.slots[unit]
  )
  changed = ball.points.filter(point => after.claimant(point) != before.claimant(point))
  var effects = List<Text>()
  if not locked.is_empty() {
    names = locked.map(unit => if unit == move { "itself" } else { ball.unit_name(unit) })
    effects.push("locked {listed(names)}")
  }

  if not changed.is_empty() {
    verb = if after.claimant(changed[0]) is none { "freed" } else { "claimed" }
    noun = if changed.size == 1 { "point" } else { "points" }
    effects.push("{verb} {noun} {listed(changed.map(ball.point_name))}")
  }

  effects
}

pub fn listed(items: [Text]) -> Text {
  if items.size <= 2 { return items.join(" and ") }
  "{items[..items.size - 1].join(", ")} and {items[items.size - 1]}"
}

expect listed(["AB", "AC", "BC"]) == "AB, AC and BC"
