// The screen on which a finished game is gone through, a move at a time.
import icons { Icon }
import widgets/list_keys
import ../record/finished { Finished }
import ../record/link
import ../rules/ball
import ../state/replaying
import ./board
import ./keepsake { Keepsake }
import ./lookahead { Lookahead }
import ./scores { Scores }
import ./survey { Survey }
import ./tools { Tools }

pub view ReplayScreen(played: Finished, move: Int, on.fold) {
  <main class="replay tabletop">
    <div class="column">
      <Scores/>
      <Keepsake key={link.write(played)} played={played} on.fold={on.fold()}/>
      if move < played.game.moves.size { <Lookahead/> }
    </div>
    <div class="column middle">
      <div class="held"><board.Ball/></div>
      <Stepper move={move} last={played.game.moves.size} on.go={replaying.go_to(played, value)}/>
      <Tools/>
      <Moves played={played} move={move} on.go={replaying.go_to(played, value)}/>
    </div>
    <Survey/>
  </main>
}

view Stepper(move: Int, last: Int, on.go: Int) {
  <div class="stepper" role="group" aria-label="Replay">
    <button disabled={move == 0} on.click={on.go(0)}>
      <Icon name={icons.chevron_first}/>"First"
    </button>
    <button disabled={move == 0} on.click={on.go(move - 1)}>
      <Icon name={icons.chevron_left}/>"Previous"
    </button>
    <p class="count" role="status">"Move {move} of {last}"</p>
    <button disabled={move == last} on.click={on.go(move + 1)}>
      "Next"<Icon name={icons.chevron_right}/>
    </button>
    <button disabled={move == last} on.click={on.go(last)}>
      "Last"<Icon name={icons.chevron_last}/>
    </button>
  </div>
}

// The list is one stop for Tab, and the arrows, Home and End go through it.
view Moves(played: Finished, move: Int, on.go: Int) {
  live is_pull = played.which_moves_are_pulls()

  fn press_key(event: KeyEvent) {
    if event.alt or event.ctrl or event.meta { return }
    step =
      list_keys.move_for(event.key, :row) else list_keys.move_for(event.key, :column) else return
    next =
      list_keys.item_after(step, move, played.game.moves.size + 1, :stop, _ => true) else return
    event.prevent_default()
    on.go(next)
    Window.focus("move-{max(next, 1)}")
  }

  <ol class="moves" aria-label="Moves" on.keydown={press_key(event)}>
    for turn, unit in played.game.moves key turn {
      number = turn + 1
      <li class={if turn % 2 == 0 { "first" } else { "second" }}>
        <button
          id="move-{number}"
          class.pull={@is_pull[turn]}
          tabindex={if number == max(move, 1) { "0" } else { "-1" }}
          aria-current={if number == move { "step" }}
          on.click={on.go(number)}
        >
          <small>
            if @is_pull[turn] { "{number} pull " } else { "{number} " }
          </small>
          <b>{ball.unit_name(unit)}</b>
        </button>
      </li>
    }
  </ol>
}
