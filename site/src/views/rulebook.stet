// The rules, each with a picture of a real position.
import widgets/dialog { Dialog }
import widgets/shortcuts
import ../paint/scene { Scene }
import ../rules/ball
import ../rules/game { Game }
import ../rules/position { Player, three_each }
import ../state/camera
import ../state/commands
import ../state/shown
import ./picture { Picture }

fn given_to(player: Player) -> Text {
  "{shown.paper_name(player)} gets {shown.allowance.of_player(player).with_noun("pull", "pulls")}"
}

pub view Rulebook(on.close) {
  <Dialog class="rulebook" aria-label="Rules" on.close={on.close()}>
    <header>
      <h2>"How to play"</h2>
      <button on.click={on.close()}>"Close"</button>
    </header>
    <div class="rules">
      <Rule title="Insert" moves="AB">
        "On your turn, put a unit in any empty diamond. It belongs to the points at its two ends, "
        "and lays a flap on two of its neighbors."
      </Rule>
      <Rule title="Or pull" moves="AB AD AE AB">
        if shown.allowance == three_each {
          "Up to {shown.allowance.first} times a game, "
          "you may pull out a rival’s loose, striped unit instead. "
        } else {
          "In this game, {given_to(:first)} and {given_to(:second)}. "
          "While you have one left, you may pull out a rival’s loose, striped unit instead. "
        }
        "They can’t refill that slot on their next turn."
      </Rule>
      <Rule title="Two flaps lock" moves="AB AC BF">
        "Once two flaps lie on a unit, whoever they belong to, it loses its stripes. It stays locked "
        "even if a neighbor is pulled."
      </Rule>
      <Rule title="Three claim a point" moves="AD AE AC AF AB">
        "A point is yours while you have three of its five units. A gold rim means that three are "
        "locked, so it’s yours for good."
      </Rule>
    </div>
    <p>
      <b>"When all thirty units are in, whoever has more points wins."</b>" Six each is a draw."
    </p>
    <p class="muted">
      "Click a unit on the ball or the map to play it. With a finger, tap once to inspect and again "
      "to play. With a keyboard, Tab to the ball, and use the arrows and Enter."
    </p>
    <shortcuts.Sheet class="keys" commands={commands.available}/>
  </Dialog>
}

// Each example is about unit AB, so that one is outlined. It has pulls, whatever this game has.
view Rule(title: Str, moves: Str, children: view()) {
  live example = Scene {
    position: Game(three_each, ball.units_named(moves)).now,
    papers: shown.papers,
    pose: camera.opening_pose,
    outlined: ball.units_named("AB"),
    last_move: ball.unit_named("AB"),
  }

  <section>
    <Picture class="example" scene={@example} pixels={440} aria-label="An example"/>
    <h3>{title}</h3>
    <p>children()</p>
  </section>
}
