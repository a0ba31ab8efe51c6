// The game that's being played.
import ../paint/paper { Papers }
import ../rules/ball { Unit }
import ../rules/game { Game }
import ../rules/position { Player }

var moves: List<Unit> = []

pub live papers = Papers.sunset
pub live current = Game(@moves)
pub live now = @current.now

pub fn name_of(player: Player) -> Str { @papers.of_player(player).title }

pub fn can_play(unit: Unit) -> Bool { @now.allows(unit) }

pub fn play(unit: Unit) {
  // Otherwise a double click would insert a unit for one player, and pull it for the other.
  is_repeat = settle.running and @current.moves.last() == unit
  if is_repeat or not can_play(unit) { return }
  @moves.push(unit)
  settle()
}

action settle() {
  restart if running

  await sleep(500ms)
}
