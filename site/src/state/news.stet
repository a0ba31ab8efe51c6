// The game in words.
import ../record/finished { Finished }
import ../record/setup { Setup }
import ../rules/ball { Unit }
import ../rules/game { Game }
import ../rules/position { Player, Position, three_each }
import ./shown

// Against the computer the players are "You" and its name. Otherwise, and in any replay,
// they go by their papers.
pub fn who(player: Player) -> Text {
  if shown.is_replay or shown.setup.opponent == :friend { return shown.name_of(player) }
  if player == shown.setup.seat { "You" } else { shown.setup.opponent.title }
}

pub fn headline() -> Text {
  now = shown.now
  match shown.game.outcome() {
    none if shown.is_computers_turn => "{who(now.mover)} is thinking…"
    none if shown.is_solo(now.mover) => "Your turn"
    none => "{who(now.mover)} to play"
    some(:drawn) => "A draw, six all"
    some(:won(player)) => {
      verb = if shown.is_solo(player) { "win" } else { "wins" }
      "{who(player)} {verb}, {tally(now, player)}"
    }
  }
}

// How a game ended, with the players named by their papers.
pub fn result_of(played: Finished) -> Text {
  some(:won(player)) = played.game.outcome() else return "A draw, six all"
  "{played.setup.papers.of_player(player).title} wins, {tally(played.game.now, player)}"
}

fn tally(end: Position, winner: Player) -> Text {
  "{end.score(winner)} to {end.score(winner.rival())}"
}

pub fn cast_of(chosen: Setup) -> Text {
  if chosen.opponent == :friend { return "Between friends" }
  "{chosen.opponent.title} played {chosen.papers.of_player(chosen.seat.rival()).title}"
}

// Three each goes without saying.
pub fn describe_allowance(chosen: Setup) -> Text? {
  if chosen.allowance == three_each { return none }
  (papers, allowance) = (chosen.papers, chosen.allowance)
  "Pulls: {papers.first.title} {allowance.first}, {papers.second.title} {allowance.second}"
}

pub fn last_move() -> Text {
  moves = shown.game.moves
  if shown.is_replay and moves.is_empty() { return "The ball is empty. Drag it to turn it." }
  move =
    moves.last() else return "Drag the ball to turn it, and choose any diamond to insert a unit."
  before = Game(shown.game.allowance, moves[..moves.size - 1]).now
  verb = if before.ruling(move) == :pull { "pulled out" } else { "inserted" }
  effects = effects_of(before, move)
  ending = if effects.is_empty() { "" } else { ", which {listed(effects)}" }
  "{who(before.mover)} {verb} {ball.unit_name(move)}{ending}."
}

fn effects_of(before: Position, move: Unit) -> List<Text> {
  after = before.after(move)
  locked = ball.units.filter(
    unit => after.slots[unit] is :locked(_) and after.slots[unit] != before.slots[unit]
  )
  changed = ball.points.filter(point => after.claimant(point) != before.claimant(point))
  var effects = List<Text>()
  if not locked.is_empty() {
    names = locked.map(unit => if unit == move { "itself" } else { ball.unit_name(unit) })
    effects.push("locked {listed(names)}")
  }

  if not changed.is_empty() {
    verb = if after.claimant(changed[0]) is none { "freed" } else { "claimed" }
    noun = if changed.size == 1 { "point" } else { "points" }
    effects.push("{verb} {noun} {listed(changed.map(ball.point_name))}")
  }

  effects
}

pub fn listed(items: [Text]) -> Text {
  if items.size <= 2 { return items.join(" and ") }
  "{items[..items.size - 1].join(", ")} and {items[items.size - 1]}"
}

expect listed(["AB", "AC", "BC"]) == "AB, AC and BC"
