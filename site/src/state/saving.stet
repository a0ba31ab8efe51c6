// Keeps the game under way in two places. The slot is written at once and heard by every window,
// but a killed browser can set it back by a minute. A spare copy in a file outlasts that.
import browser
import json
import storage
import ../record/saved { Saved }
import ../record/setup { Setup }
import ../rules/ball { Unit }

const folder = "game/"

// This has the stamp that the slot was last given. An older page's save leaves it alone, while a
// crash sets both back together.
const stamp_key = "game-stamp"

live slot = storage.slot("game", Saved {}, on.outside_change: catch_up())

// The latest save that this window has made or come upon.
pub var newest = Saved {}

// Until the spare has been read, there's no telling whether the slot is out of date.
pub var is_loading = true
pub var has_no_spare = false

task load {
  for (_, spare) in await read_spares() { @newest = saved.later(@newest, spare) }
  @is_loading = false
  catch_up()
}

// Takes in what's in the slot, or puts the game back there if the slot has fallen behind.
pub fn catch_up() {
  if @is_loading { return }
  @slot.read_again()
  found = @slot.found?.playable() else return
  last_stamp = Storage.get(:local, stamp_key)?.to_int() else 0
  is_by_older_page = found.stamp == 0 and last_stamp >= @newest.stamp
  save(if is_by_older_page { next(found.setup, found.moves) } else { saved.later(@newest, found) })
}

pub fn next(setup: Setup?, moves: [Unit]) -> Saved {
  @newest.followed_by(setup, moves, Clock.now().ms())
}

pub fn save(latest: Saved) {
  if latest != @slot.value {
    @slot.set(latest)
    if not @slot.has_failed { _ = Storage.set(:local, stamp_key, "{latest.stamp}") }
  }

  if latest != @newest {
    @newest = copy latest
    write_spare(latest)
  }
}

// Each save has a file of its own, so a window that's behind can't write over a later one.
action write_spare(latest: Saved) {
  overlap if running

  file = File([json.encode(latest)], "game.json")
  @has_no_spare = not await Storage.set_file("{folder}{latest.stamp}-{latest.moves.size}", file)
  if @has_no_spare { return }
  for (key, spare) in await read_spares() {
    if spare.is_before(latest) { _ = await Storage.set_file(key, none) }

    // This window may have written over the slot of one that was further on, and has since closed.
    if @newest.is_before(spare) { save(saved.later(@newest, spare)) }
  }
}

// A spare that can't be read is left out.
fn read_spares() -> List<(Text, Saved)> {
  var spares = List<(Text, Saved)>()
  for (key, file) in await Storage.files(folder) else [] {
    text = await Files.read_text(file) else continue
    spares.push((key, json.try_decode<Saved>(text)?.playable() else continue))
  }

  spares
}
