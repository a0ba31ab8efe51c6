import ../rules/examples { five_to_seven, seven_to_five, six_all }

const links: List<Text> = [seven_to_five, six_all, five_to_seven].map(moves => examples.link(moves))

type Which = Int where 0 <= it < 3
type Step = keep(game: Which, clock: u8) | remove(game: Which)

test "the shelf is a list that new games join at the front, whatever the clock does" (
  steps: List<Step>,
) {
  var entries: Entries = Map(), expected = List<Text>()
  for step in steps {
    match step {
      :keep(game, clock) => {
        entries[links[game]] = entry_for(entries, links[game], clock)
        if not expected.has(links[game]) { expected.insert(0, links[game]) }
      }
      :remove(game) => {
        entries[links[game]] = :removed
        expected.retain(other => other != links[game])
      }
    }
  }

  expect rows(entries).map(row => link.write(row.played)) == expected
}
