// What can be done with a replay's game: fold it, send it or keep it.
import browser
import icons { Icon }
import ../record/finished { Finished }
import ../record/link
import ../state/news
import ../state/shelf

type Copying = untried | copied | refused(address: Text)

pub view Keepsake(played: Finished, on.fold) {
  var copying = Copying.untried
  live is_kept = shelf.has(played) and not shelf.has_failed

  action copy_link() {
    restart if running

    address = "{window.location.href.cut('#').0}#{link.write(played)}"
    if not await Clipboard.write(address) {
      @copying = :refused(address)
      return
    }

    @copying = :copied
    await sleep(4s)
    @copying = :untried
  }

  <section class="keepsake slip" aria-label="This game">
    <h3>{news.cast_of(played.setup)}</h3>
    <button class="primary" on.click={on.fold()}>"See how to fold it"</button>
    <div class="pair">
      <button on.click={copy_link()}><Icon name={icons.link}/>"Copy link"</button>
      <button disabled={@is_kept} on.click={shelf.keep(played)}>
        if @is_kept {
          <Icon name={icons.check}/>"Kept"
        } else {
          <Icon name={icons.bookmark}/>"Keep"
        }
      </button>
    </div>
    <div role="status">
      match @copying {
        :untried => {}
        :copied => <p>"The link is copied."</p>
        :refused(address) => {
          <p>"This browser wouldn’t copy the link, so here it is:"</p>
          <textarea
            readonly
            autofocus
            aria-label="Link to this game"
            value={address}
            on.mount={element.select()}
          ></textarea>
        }
      }
    </div>
  </section>
}
