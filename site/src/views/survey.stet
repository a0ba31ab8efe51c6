// The flat map and the inspector, in a game or a replay.
import ./board
import ./inspector { Inspector }

pub view Survey() {
  <section class="survey" aria-label="Both sides">
    <figure>
      <board.FlatMap/>
      <figcaption>"The whole ball, pressed flat. Point L is the rim."</figcaption>
    </figure>
    <Inspector/>
  </section>
}
