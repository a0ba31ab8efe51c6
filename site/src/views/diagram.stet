// A finished game, as a sheet of instructions for folding that very ball.
import icons { Icon }
import ../paint/scene { Scene }
import ../rules/assembly { Stage }
import ../rules/ball { Unit }
import ../rules/position { Player }
import ../shape/solid
import ../shape/space { Pose, Vector }
import ../state/news
import ../state/shown
import ./folding { Folding }
import ./picture { Picture }

pub view Diagram(on.back) {
  live chart = Scene { position: shown.end, papers: shown.papers, numbered: ball.units }
  live result = news.headline(shown.whole_game, shown.names)

  <main class="diagram">
    <header>
      <div class="stack">
        <h2>"Fold this ball"</h2>
        <p>
          "{@result}. Here’s that very ball as a 30-unit Sonobe model, which needs no glue. "
          "Squares of 7.5 cm, or 3 inches, are a good size."
        </p>
        <ul class="supplies">
          for player in Player.all {
            count = shown.end.units_of(player)
            <li class="{player.name}">"{count} {shown.paper_name(player)} squares"</li>
          }
        </ul>
        <div class="row">
          <button class="primary" on.click={Window.print()}>
            <Icon name={icons.printer}/>"Print"
          </button>
          <button on.click={on.back()}>"Back to the ball"</button>
        </div>
      </div>
      <figure>
        <Picture
          id="chart"
          scene={@chart}
          form={:flat}
          pixels={900}
          aria-label="A chart of the finished ball"
        />
        <figcaption>"Every unit in order, seen from outside. Point L is the rim."</figcaption>
      </figure>
    </header>
    <section>
      <h3>"Fold thirty units, all leaning the same way"</h3>
      <Folding/>
    </section>
    <div class="stages">
      for stage in Stage.all { <Instructions stage={stage}/> }
    </div>
  </main>
}

fn scene_of(stage: Stage) -> Scene {
  var center = Vector {}
  for unit in stage.units() { center += solid.middle(unit) }
  Scene {
    position: assembly.built_by(stage, shown.end),
    papers: shown.papers,
    pose: Pose {}.facing(center),
    numbered: stage.units(),
  }
}

fn numbers(units: [Unit]) -> Text { news.listed(units.map(unit => "{assembly.number_of(unit)}")) }

fn tucks_of(unit: Unit) -> Text {
  joins = assembly.joins_of(unit)
  var tucks = List<Text>()
  if not joins.into.is_empty() { tucks.push("Tuck it into {numbers(joins.into)}.") }
  if not joins.from.is_empty() { tucks.push("Tuck {numbers(joins.from)} into it.") }
  if tucks.is_empty() { "Hold it with its pockets out." } else { tucks.join(" ") }
}

view Instructions(stage: Stage) {
  <section>
    <h3>{stage.title}</h3>
    <Picture
      class="progress"
      scene={scene_of(stage)}
      pixels={600}
      aria-label="The ball after this stage"
    />
    <ol>
      for unit in stage.units() {
        owner = shown.end.slots[unit].owner() else continue
        <li class="{owner.name}">
          <span class="tag">"{assembly.number_of(unit)}"</span>
          <span><b>" {shown.paper_name(owner)}. "</b>{tucks_of(unit)}</span>
        </li>
      }
    </ol>
  </section>
}
