// Copies of the saved game in files, which outlast a crash.
import browser
import json
import ../record/saved { Saved }

const folder = "game/"

pub data Spare { key: Text, save: Saved }

// Each save has a file of its own, so a window that's behind can't write over a later one. This
// gives false if the browser won't store it.
pub fn write(save: Saved) -> Bool {
  file = File([json.encode(save)], "game.json")
  await Storage.set_file("{folder}{save.stamp}-{save.moves.size}", file)
}

// A spare that can't be read is left out.
pub fn read_all() -> List<Spare> {
  var found = List<Spare>()
  for (key, file) in await Storage.files(folder) else [] {
    text = await Files.read_text(file) else continue
    found.push(Spare { key, save: json.try_decode<Saved>(text)?.playable() else continue })
  }

  found
}

pub fn delete_older(found: [Spare], than: Saved) {
  for spare in found {
    if spare.save.is_before(than) { _ = await Storage.set_file(spare.key, none) }
  }
}
