// The screen on which a game is played.
import ../state/computer
import ../state/session
import ./board
import ./lookahead { Lookahead }
import ./scores { Scores }
import ./survey { Survey }
import ./tools { Tools }

pub view Play(on.fold) {
  task answer {
    run while session.is_computers_turn
    restart on session.revision

    await computer.take_turn()
  }

  <main class="play tabletop" class.finished={session.now.is_complete()}>
    <Scores/>
    <div class="stage">
      <board.Ball/>
      <Tools/>
    </div>
    <Survey/>
    if session.now.is_complete() {
      <section class="advice slip">
        <h3>"The ball is finished"</h3>
        <p>"Every flap is tucked. You can make the same one from thirty squares of paper."</p>
        <button class="primary" on.click={on.fold()}>"See how to fold it"</button>
      </section>
    } else {
      <Lookahead/>
    }
  </main>
}
