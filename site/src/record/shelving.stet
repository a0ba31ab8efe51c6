// What's on the shelf, and in what order. A game's entry is filed under its link, so the same game
// can only have one.
import json { Json }
import ./finished { Finished }
import ./link

// A removal is written down. Otherwise a current game that had been removed would look like one
// that an older page finished, and go back on the shelf.
pub type Entry = kept(place: Int) | removed
pub Entry is Json

pub type Entries = Map<Text, Entry>

pub data Row { key link: Text, place: Int, played: Finished }

// The highest place is the newest, and comes first.
pub fn rows(entries: Entries) -> List<Row> {
  claim every row in result {
    entries.get(row.link) == Entry.kept(row.place) and link.write(row.played) == row.link
  }

  claim every key, entry in entries {
    if row_for(key, entry) is some(row) { result.has(row) }
  }

  claim every later in 1..result.size { result[later - 1].place >= result[later].place }

  var found = List<Row>()
  for key, entry in entries {
    if row_for(key, entry) is some(row) { found.push(row) }
  }

  found.sort_by(row => row.place)
  found.reversed()
}

fn row_for(key: Str, entry: Entry) -> Row? {
  :kept(place) = entry else return none
  played = try link.parse(key)
  if link.write(played) == key { Row { link: key, place, played } } else { none }
}

// Whatever else is stored, and however damaged that is, a game that's kept is listed.
pub proof fn a_kept_game_is_listed(entries: Entries, played: Finished, place: Int) {
  require entries.get(link.write(played)) == Entry.kept(place)
  claim if row_for(link.write(played), :kept(place)) returns _ {
    rows(entries).has(Row { link: link.write(played), place, played })
  }

  link.every_link_opens_its_own_game(played)
}

// The entry for a game that's finished or kept at this time. A new one goes in front of the rest,
// even if the clock has been put back.
pub fn entry_for(entries: Entries, key: Str, now_ms: Int) -> Entry {
  claim result is :kept(_)
  claim if entries.get(key) is some(:kept(place)) {
    result == Entry.kept(place)
  } else {
    every _, other in entries {
      if other is :kept(place) and place < Int.max_value() {
        result is :kept(newest) and newest > place
      }
    }
  }

  if entries.get(key) is some(:kept(place)) { return :kept(place) }
  var newest = now_ms
  for _, entry in entries {
    // Only a damaged entry could have the last place there is.
    if entry is :kept(place) and newest <= place < Int.max_value() { newest = place + 1 }
  }

  :kept(newest)
}
