// The buttons under the ball, in a game or a replay.
import icons { Icon }
import ../state/advice
import ../state/camera
import ../state/session
import ../state/shown

pub view Tools() {
  <div class="tools">
    <button on.click={camera.turn_over()}><Icon name={icons.rotate_3d}/>"Turn over"</button>
    if not shown.is_replay {
      <button disabled={not session.can_undo} on.click={session.undo()}>
        <Icon name={icons.undo_2}/>"Undo"
      </button>
    }
    <button disabled={not advice.can_ask} aria-busy={advice.ask.running} on.click={advice.ask()}>
      <Icon name={icons.lightbulb}/>"Hint"
    </button>
  </div>
}
