// The screen that lists the finished games.
import icons { Icon }
import widgets/dialog
import ../paint/scene { Scene }
import ../record/finished { Finished }
import ../state/camera
import ../state/news
import ../state/shelf
import ./picture { Picture }

fn ask_to_remove(played: Finished) {
  given = news.describe_allowance(played.setup).map(words => " {words}.") else ""
  is_agreed = await dialog.confirm(
    "Remove this ball?",
    detail: "{news.result_of(played)}, in {played.game.moves.size} moves.{given} Its replay and its diagram go with it.",
    accept: "Remove it",
    is_destructive: true,
  )
  if is_agreed { shelf.remove(played) }
}

pub view ShelfScreen(on.open: Finished) {
  <main class="shelf">
    <header>
      <h2>"Your shelf"</h2>
      if not shelf.rows.is_empty() {
        <p>"{shelf.rows.size.with_noun("finished ball", "finished balls")}, newest first"</p>
      }
    </header>
    if shelf.is_unavailable {
      <p class="bare" role="alert">"This browser won’t let the page read your shelf."</p>
    } else if shelf.rows.is_empty() and not shelf.is_loading {
      <p class="bare">"The shelf is empty. Finish a ball, and it will be kept here."</p>
    }
    <ol tabindex="-1" aria-label="Finished balls">
      for row in shelf.rows row_height 116 {
        <Entry played={row.played} on.open={on.open(row.played)}/>
      }
    </ol>
    <dialog.ConfirmDialog/>
  </main>
}

view Entry(played: Finished, on.open) {
  <li class="entry">
    <button class="open plain" on.click={on.open()}>
      <Picture
        class="floating"
        scene={Scene {
          position: played.game.now,
          papers: played.setup.papers,
          pose: camera.opening_pose,
        }}
        pixels={240}
        aria-label="The finished ball"
      />
      <span class="about">
        <b>{news.result_of(played)}</b>
        <span class="length">" {played.game.moves.size} moves"</span>
        <span class="cast">" {news.cast_of(played.setup)}"</span>
        if news.describe_allowance(played.setup) is some(given) {
          <span class="given">" {given}"</span>
        }
      </span>
    </button>
    <button class="remove" aria-label="Remove" on.click={await ask_to_remove(played)}>
      <Icon name={icons.trash_2}/><span>"Remove"</span>
    </button>
  </li>
}
