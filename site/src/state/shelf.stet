// The finished games that are kept in the browser. Each is stored by itself, so that neither
// another tab's save nor a damaged entry can cost the rest.
import storage
import ../record/finished { Finished }
import ../record/link
import ../record/shelving { Entry }

const folder = "shelf"

live entries = storage.records<Entry>(folder, shows_notice: false)

// A game that may belong on the shelf, if only the browser had let it be looked up.
var unchecked: Text? = none

pub live rows = shelving.rows(@entries.all)
pub live is_loading = @entries.is_loading
pub live is_unavailable = @entries.is_unavailable
pub live has_failed = @entries.has_failed or (@unchecked is some(key) and not @entries.all.has(key))

pub fn has(played: Finished) -> Bool { @entries.all.get(link.write(played)) is some(:kept(_)) }

fn put(key: Str) {
  @entries.set(key, shelving.entry_for(@entries.all, key, Clock.now().ms()))
}

pub action keep(played: Finished) {
  queue if running

  await until not @entries.is_loading
  put(link.write(played))
}

// Unlike `keep`, this leaves a game off if it has been removed.
pub action keep_if_new(played: Finished) {
  queue if running

  key = link.write(played)
  await until not @entries.is_loading

  // A tab that has been asleep may not have heard of a removal yet, so this asks the disk too.
  match await Storage.get_file("{folder}/{key}") {
    :missing => if not @entries.all.has(key) { put(key) }
    :found(_) => {}
    :failed(_) => @unchecked = key
  }
}

pub fn remove(played: Finished) { @entries.set(link.write(played), :removed) }
