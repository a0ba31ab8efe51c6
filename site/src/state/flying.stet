// Plays each new move out over half a second.
import ../paint/scene { Flight }
import ../rules/game { Game }
import ./camera
import ./saving
import ./shown

pub var flight: Flight? = none

var last_seen: Game? = none

const flight_ms = 500.0

task follow_moves {
  run while not saving.is_loading
  restart on shown.game

  before = replace(edit @last_seen, shown.game) else return
  @flight = none
  unit = shown.game.moves.last() else return

  // Undo and a reload have nothing to play out.
  if shown.game.moves != before.moves + [unit] or camera.prefers_stillness() { return }
  @flight = Flight { unit, before: before.now, progress: 0.0 }
  start = await Window.next_frame()
  loop {
    progress = (await Window.next_frame() - start) / flight_ms
    if progress >= 1.0 { break }
    @flight = Flight { unit, before: before.now, progress }
  }

  @flight = none
}
