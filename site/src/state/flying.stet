// Plays each new move out over half a second.
import ../paint/scene { Flight }
import ./camera
import ./session

pub var flight: Flight? = none

var last_seen = session.current

const flight_ms = 500.0

task follow_moves {
  restart on session.current

  before = replace(edit @last_seen, session.current)
  @flight = none
  unit = session.current.moves.last() else return

  // Undo and a reload have nothing to play out.
  if session.current.moves != before.moves + [unit] or camera.prefers_stillness() { return }
  @flight = Flight { unit, before: before.now, progress: 0.0 }
  start = await Window.next_frame()
  loop {
    progress = (await Window.next_frame() - start) / flight_ms
    if progress >= 1.0 { break }
    @flight = Flight { unit, before: before.now, progress }
  }

  @flight = none
}
