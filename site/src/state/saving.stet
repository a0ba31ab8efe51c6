// Keeps the game under way in two places. The main copy is written at once and heard by every
// window, but a killed browser can set it back by a minute. A spare outlasts that.
import storage
import ../record/saved { Saved }
import ../record/setup { Setup }
import ../rules/ball { Unit }
import ./spares { Spare }

live main_copy = storage.slot("game", Saved {}, on.outside_change: catch_up())

// The stamp that the main copy was last given is noted under this key, for `is_from_older_page`.
const stamp_key = "game-stamp"

// The latest save that this window has made or come upon.
pub var newest = Saved {}

// Until the spares have been read, there's no telling whether the main copy is out of date.
pub var is_loading = true
pub var has_no_spare = false

task load {
  for spare in await spares.read_all() { @newest = saved.later(@newest, spare.save) }
  @is_loading = false
  catch_up()
}

// The save that comes after the newest.
pub fn next(setup: Setup?, moves: [Unit]) -> Saved {
  @newest.followed_by(setup, moves, Clock.now().ms())
}

// A new game replaces whatever is there, even a change that another window has only just made.
pub fn save_new_game(setup: Setup) {
  catch_up()
  store(next(setup, []))
}

// A move or Undo was meant for the game that was showing. So if another window has just changed
// that game, its change stands, and this gives false.
pub fn save_unless_overtaken(changed: Saved) -> Bool {
  seen = @newest
  catch_up()
  if @newest != seen { return false }
  store(changed)
  true
}

// Takes in what's in the main copy, or puts the game back there if that has fallen behind.
pub fn catch_up() {
  if @is_loading { return }
  @main_copy.read_again()
  found = @main_copy.found?.playable() else return
  if is_from_older_page(found) {
    store(next(found.setup, found.moves))
  } else {
    store(saved.later(@newest, found))
  }
}

// An older page gives its saves no stamp, so they would always lose. One that it has just made
// should win, and one that a crash has brought back shouldn't. The noted stamp tells them apart:
// an older page leaves it alone, while a crash sets it back along with the main copy.
fn is_from_older_page(found: Saved) -> Bool {
  noted_stamp = Storage.get(:local, stamp_key)?.to_int() else 0
  found.stamp == 0 and noted_stamp >= @newest.stamp
}

// Makes this the newest save, in this window and in both places.
fn store(latest: Saved) {
  if latest != @main_copy.value {
    @main_copy.set(latest)
    if not @main_copy.has_failed { _ = Storage.set(:local, stamp_key, "{latest.stamp}") }
  }

  if latest != @newest {
    @newest = copy latest
    back_up(latest)
  }
}

action back_up(latest: Saved) {
  overlap if running

  @has_no_spare = not await spares.write(latest)
  if @has_no_spare { return }
  found = await spares.read_all()
  await spares.delete_older(found, than: latest)
  take_in_later(found)
}

// This window may have written over the main copy of one that was further on, and has since closed.
// That window's save is stored and backed up like any other, which ends when no spare is later.
fn take_in_later(found: [Spare]) {
  for spare in found {
    if @newest.is_before(spare.save) { store(saved.later(@newest, spare.save)) }
  }
}
