// A game for two, played by slotting paper units into a ball.
import router
import site
import widgets/shortcuts
import ./record/finished { Finished }
import ./record/link
import ./record/setup { Setup }
import ./state/advice
import ./state/attention
import ./state/camera
import ./state/commands
import ./state/replaying
import ./state/saving
import ./state/session
import ./state/shelf
import ./state/shown
import ./views/diagram { Diagram }
import ./views/play { Play }
import ./views/refusal { Refusal }
import ./views/replay_screen { ReplayScreen }
import ./views/rulebook { Rulebook }
import ./views/shelf_screen { ShelfScreen }
import ./views/welcome { Welcome }

const config = site.Config { base: "./", wasm: ["site/src/search/search"] }

// Nothing but a move, Undo or a new game changes the saved game, so nothing else can undo a lock.
// Catching up only stores again a game that one of those saved, here or on an older page.
// The game is stored as a text, and only its spare and the shelf as files.
claim never uses Storage.set except [
  session.play,
  session.play_for_computer,
  session.undo,
  session.start,
  saving.catch_up,
  Storage.set_file,
]

// Every click, tap or key that plays goes through the one function that knows of replays.
claim never uses session.play except [shown.play]

// Nothing removes a ball but the function that asks first.
claim never uses shelf.remove except [shelf_screen.ask_to_remove]

type Screen = opening | welcome | play | diagram | shelf | replay | replay_diagram | refusal

var listener = shortcuts.Listener()
var shows_rules = false
var chosen_screen = Screen.play

live screen = match @chosen_screen {
  :welcome | :play | :diagram if saving.is_loading => Screen.opening
  :play | :diagram if not session.has_started => Screen.welcome
  :diagram if not session.now.is_complete() => Screen.play
  else => @chosen_screen
}

// The second half of a double tap lands on whatever the first uncovered, and may only inspect it.
task follow_screens {
  restart on @screen, @shows_rules

  attention.mark_stale()
}

task follow_links {
  restart on router.fragment()

  loop {
    follow_link()

    // Pasting the link that's already in the address changes nothing that the router sees.
    await Window.wait_for(["popstate"])
  }
}

fn follow_link() {
  claim never uses Storage.set

  if router.fragment().is_empty() {
    // The browser's Back has left the link.
    if @screen is :replay | :replay_diagram | :refusal { show(:play) }
    return
  }

  @shows_rules = false
  if link.parse(router.fragment()) is some(played) { open_replay(played) } else { show(:refusal) }
}

fn show(next: Screen) {
  if next is not (:replay | :replay_diagram) {
    replaying.close()

    // Otherwise a reload would open the link again.
    if next != :refusal and not router.fragment().is_empty() {
      router.push(Href.on_this_site(router.url.cut('#').0) else "#")
    }
  }

  @chosen_screen = next
  Window.scroll("html", 0, 0)
}

fn open_replay(played: Finished) {
  replaying.open(played)
  show(:replay)
}

fn start(setup: Setup) {
  session.start(setup)
  attention.clear()
  camera.reset()
  show(:play)
}

fn press_key(event: KeyEvent) {
  // A held U would otherwise take back the whole game, and there's no Redo.
  if @screen is not (:play | :replay) or event.repeat { return }
  command = @listener.press(event, commands.available) else return
  match command {
    :turn_over => camera.turn_over()
    :undo => session.undo()
    :hint => advice.ask()
    :rules => @shows_rules = true
  }
}

view Page() {
  <div
    class="page light"
    on.keydown={press_key(event)}
    style.--first={shown.papers.first.css}
    style.--second={shown.papers.second.css}
  >
    if shelf.has_failed or saving.has_no_spare { <Unsaved/> }
    if @screen != :welcome { <Masthead/> }
    match @screen {
      :opening => <main class="opening" role="status">"Looking for your game…"</main>
      :welcome => <Welcome
        on.start={start(value)}
        on.resume={show(:play)}
        on.browse={show(:shelf)}
      />
      :play => <Play on.fold={show(:diagram)}/>
      :diagram => <Diagram on.back={show(:play)}/>
      :replay_diagram => <Diagram on.back={show(:replay)}/>
      :refusal => <Refusal on.resume={show(:play)} on.start={show(:welcome)}/>
      :shelf => <ShelfScreen on.open={open_replay(value)}/>
      :replay => if shown.replay is some(replay) {
        <ReplayScreen played={replay.played} move={replay.move} on.fold={show(:replay_diagram)}/>
      }
    }
    if @shows_rules { <Rulebook on.close={@shows_rules = false}/> }
  </div>
}

view Unsaved() {
  <p class="unsaved" role="alert">
    if shelf.has_failed {
      "This browser couldn’t store your shelf. Its latest changes will be lost when you leave. "
    }
    if saving.has_no_spare {
      "Your game has no spare copy, so a crash could lose its latest moves."
    }
  </p>
}

view Masthead() {
  live is_away = @screen is :shelf | :replay | :replay_diagram and session.has_started

  <header class="masthead" class.away={@is_away}>
    <h1>"Thirty Folds Make a Ball"</h1>
    if @is_away {
      <button class="back" on.click={show(:play)}>"Back to your game"</button>
    }
    <button on.click={show(:shelf)}>"Shelf"</button>
    <button on.click={@shows_rules = true}>"Rules"</button>
    <button class="new" on.click={show(:welcome)}>"New game"</button>
  </header>
}
