// The screen that introduces the game and sets up a new one.
import icons { Icon }
import ../paint/paper { Paper, Papers }
import ../paint/scene { Scene }
import ../record/setup { Setup }
import ../rules/ball
import ../rules/game { Game }
import ../rules/position { Player, PullCount, most_pulls, three_each }
import ../search/opponent { Opponent }
import ../shape/space { Spot }
import ../state/camera
import ../state/session
import ./picture { Picture }

pub view Welcome(on.start: Setup, on.resume, on.browse) {
  var draft = session.setup
  live is_under_way = not session.current.moves.is_empty()

  <main class="welcome">
    <Showpiece papers={@draft.papers}/>
    <form on.submit={on.start(@draft)}>
      <h1>"Thirty Folds" <br/> " Make a Ball"</h1>
      <p class="lead">
        "Take turns slotting paper units into one ball. They meet in fives at twelve points, and "
        "three of your color claim a point. Pull out a rival’s unit while it’s loose, because "
        "once two flaps are tucked in, it’s there for good."
      </p>
      <Choices draft={edit @draft}/>
      <div class="row">
        <button class="primary">
          if @is_under_way { "Start over" } else { "Start folding" }
        </button>
        if @is_under_way {
          <button type="button" on.click={on.resume()}>"Back to your game"</button>
        }
      </div>
    </form>
    <button class="browse" on.click={on.browse()}>"Shelf"</button>
  </main>
}

view Choices(edit draft: Setup) {
  <fieldset class="opponents">
    <legend>"Play against"</legend>
    for opponent in Opponent.all {
      <Choice is_chosen={@draft.opponent == opponent} on.click={@draft.opponent = opponent}>
        match opponent {
          :boat => <Icon name={icons.sailboat}/>
          :crane => <Icon name={icons.origami}/>
          :dragon => <Icon name={icons.flame}/>
          :friend => <Icon name={icons.users}/>
        }
        "{opponent.title} "
        <small>{opponent.manner}</small>
      </Choice>
    }
  </fieldset>
  <fieldset>
    <legend>"Papers"</legend>
    for papers in Papers.all {
      <Choice is_chosen={@draft.papers == papers} on.click={@draft.papers = papers}>
        <Swatch one={papers.first} other={papers.second}/>
        "{papers.first.title} & {papers.second.title}"
      </Choice>
    }
  </fieldset>
  <fieldset disabled={@draft.opponent == :friend}>
    <legend>"Your side"</legend>
    for seat in Player.all {
      <Choice is_chosen={@draft.seat == seat} on.click={@draft.seat = seat}>
        <Swatch one={@draft.papers.of_player(seat)} other={@draft.papers.of_player(seat)}/>
        "Go {seat.name}"
      </Choice>
    }
  </fieldset>
  <div class="allowance">
    <PullChoices paper={@draft.papers.first} count={edit @draft.allowance.first}/>
    <PullChoices paper={@draft.papers.second} count={edit @draft.allowance.second}/>
  </div>
}

view PullChoices(paper: Paper, edit count: PullCount) {
  <fieldset>
    <legend>"Pulls for {paper.title}"</legend>
    for offered in 0..=most_pulls {
      <Choice
        is_chosen={@count == offered}
        aria-label="{offered.with_noun("pull", "pulls")} for {paper.title}"
        on.click={@count = offered}
      >
        "{offered}"
      </Choice>
    }
  </fieldset>
}

view Swatch(one: Paper, other: Paper) {
  <span class="swatch" style.--first={one.css} style.--second={other.css}></span>
}

view Choice(is_chosen: Bool, children: view(), ...button) {
  <button type="button" class="choice" aria-pressed={is_chosen} ...>children()</button>
}

const sample_ball = Game(three_each, ball.units).now
const radians_a_second = 0.22

view Showpiece(papers: Papers) {
  var pose = camera.opening_pose.rolled(Spot { x: 0.5, y: 0.3 })

  task spin {
    var last_frame = await Window.next_frame()
    while not camera.prefers_stillness() {
      now = await Window.next_frame()
      @pose =
        @pose.rolled(Spot { x: 1.0, y: 0.3 } * (radians_a_second * (now - last_frame) / 1000.0))
      last_frame = now
    }
  }

  <Picture
    class="floating"
    scene={Scene { position: sample_ball, papers, pose: @pose }}
    pixels={1200}
    aria-label="A finished ball"
  />
}
