import ./state/session
import ./views/board
import ./views/scores { Scores }

view Page() {
  <div
    class="page light"
    style.--first={session.papers.first.css}
    style.--second={session.papers.second.css}
  >
    <header class="masthead"><h1>"Thirty Folds Make a Ball"</h1></header>
    <main class="play">
      <Scores/>
      <div class="stage"><board.Ball/></div>
      <section class="survey" aria-label="Both sides">
        <figure>
          <board.FlatMap/>
          <figcaption>"The whole ball, pressed flat. Point L is the rim."</figcaption>
        </figure>
      </section>
    </main>
  </div>
}
