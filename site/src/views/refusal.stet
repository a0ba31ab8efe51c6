// What a link shows when it doesn't hold a game.
import icons { Icon }
import ../state/session

pub view Refusal(on.resume, on.start) {
  <main class="refusal slip">
    <Icon name={icons.unlink}/>
    <h2 role="alert">"This link doesn't hold a finished game."</h2>
    <p>"It may have been cut short or changed on its way. Ask for it to be sent again."</p>
    <div class="row">
      if session.has_started {
        <button class="primary" on.click={on.resume()}>"Back to your game"</button>
      }
      <button class.primary={not session.has_started} on.click={on.start()}>
        "Start a new game"
      </button>
    </div>
  </main>
}
