// The screen on which a game is played.
import icons { Icon }
import ../state/advice
import ../state/camera
import ../state/computer
import ../state/session
import ../state/shown
import ./board
import ./inspector { Inspector }
import ./lookahead { Lookahead }
import ./scores { Scores }

pub view Play(on.fold) {
  task answer {
    run while session.is_computers_turn
    restart on session.revision

    await computer.take_turn()
  }

  <main class="play" class.finished={session.now.is_complete()}>
    <Scores/>
    <div class="stage">
      <board.Ball/>
      <Tools/>
    </div>
    <Survey/>
    if session.now.is_complete() {
      <section class="advice slip">
        <h3>"The ball is finished"</h3>
        <p>"Every flap is tucked. You can make the same one from thirty squares of paper."</p>
        <button class="primary" on.click={on.fold()}>"See how to fold it"</button>
      </section>
    } else {
      <Lookahead/>
    }
  </main>
}

pub view Tools() {
  <div class="tools">
    <button on.click={camera.turn_over()}><Icon name={icons.rotate_3d}/>"Turn over"</button>
    if not shown.is_replay {
      <button disabled={not session.can_undo} on.click={session.undo()}>
        <Icon name={icons.undo_2}/>"Undo"
      </button>
    }
    <button disabled={not advice.can_ask} aria-busy={advice.ask.running} on.click={advice.ask()}>
      <Icon name={icons.lightbulb}/>"Hint"
    </button>
  </div>
}

pub view Survey() {
  <section class="survey" aria-label="Both sides">
    <figure>
      <board.FlatMap/>
      <figcaption>"The whole ball, pressed flat. Point L is the rim."</figcaption>
    </figure>
    <Inspector/>
  </section>
}
