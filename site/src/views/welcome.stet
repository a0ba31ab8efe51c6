// The screen that introduces the game and sets up a new one.
import ../paint/paper { Papers }
import ../paint/scene { Scene }
import ../rules/ball
import ../rules/game { Game }
import ../shape/space { Spot }
import ../state/camera
import ../state/session { Setup }
import ./picture { Picture }

pub view Welcome(on.start: Setup, on.resume) {
  var draft = session.setup
  live is_under_way = not session.current.moves.is_empty()

  <main class="welcome">
    <Showpiece papers={@draft.papers}/>
    <form on.submit={on.start(@draft)}>
      <h1>"Thirty Folds" <br/> " Make a Ball"</h1>
      <p class="lead">
        "Take turns slotting paper units into one ball. They meet in fives at twelve points, and "
        "three of your color claim a point. Pull out a rival’s unit while it’s loose, because "
        "once two flaps are tucked in, it’s there for good."
      </p>
      <fieldset>
        <legend>"Papers"</legend>
        for papers in Papers.all {
          <Choice is_chosen={@draft.papers == papers} on.click={@draft.papers = papers}>
            <span
              class="swatch"
              style.--first={papers.first.css}
              style.--second={papers.second.css}
            ></span>
            "{papers.first.title} & {papers.second.title}"
          </Choice>
        }
      </fieldset>
      <div class="row">
        <button class="primary">
          if @is_under_way { "Start over" } else { "Start folding" }
        </button>
        if @is_under_way {
          <button type="button" on.click={on.resume()}>"Back to your game"</button>
        }
      </div>
    </form>
  </main>
}

view Choice(is_chosen: Bool, children: view(), ...button) {
  <button type="button" class="choice" aria-pressed={is_chosen} ...>children()</button>
}

const sample_ball = Game(ball.units).now
const radians_a_second = 0.22

view Showpiece(papers: Papers) {
  var pose = camera.opening_pose.rolled(Spot { x: 0.5, y: 0.3 })

  task spin {
    var last_frame = await Window.next_frame()
    while not camera.prefers_stillness() {
      now = await Window.next_frame()
      @pose =
        @pose.rolled(Spot { x: 1.0, y: 0.3 } * (radians_a_second * (now - last_frame) / 1000.0))
      last_frame = now
    }
  }

  <Picture
    class="floating"
    scene={Scene { position: sample_ball, papers, pose: @pose }}
    pixels={1200}
    aria-label="A finished ball"
  />
}
