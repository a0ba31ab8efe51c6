import ./paint/scene { Scene }
import ./rules/game { Game }
import ./shape/space { Pose, Spot }
import ./views/picture { Picture }

const sample = Scene {
  position: Game([0, 3, 1, 4, 2, 6, 5, 8, 7, 11, 10, 9, 29, 27]).now,
  papers: :sunset,
  pose: Pose {}.rolled(Spot { x: -0.16, y: -0.2 }),
}

view Page() {
  <main class="flow narrow">
    <h1>"Thirty Folds Make a Ball"</h1>
    <Picture scene={sample} pixels={1400} style.width="640px" aria-label="The ball"/>
  </main>
}
