// The table and the lemmas which say that the turns form a group.
part of turning

// Turning by `one` and then by `another` comes to `combined[one][another]`, and `rest[one][whole]`
// is the turn that's left to make up `whole`. The build checks both rules for every pair of turns,
// and that turn 0 moves nothing.
type Arithmetic { combined: List<List<Turn>>, rest: List<List<Turn>> }
  where is_square(combined)
    and is_square(rest)
    and turns.all(one => turns.all(another => {
      sources[combined[one][another]] == sources_of_both(one, another)
        and combined[one][rest[one][another]] == another
    }))
    and ball.units.all(unit => sources[0][unit] == unit)

const turns: List<Turn> = List.filled_by(turn_count, turn => turn)
const arithmetic: Arithmetic = find_arithmetic()

fn find_arithmetic() -> Arithmetic {
  combined: List<List<Turn>> = turns.map(one => turns.map(another => {
    sources.find(sources_of_both(one, another)) else panic("two turns always make a turn")
  }))

  rest: List<List<Turn>> = combined.map(row => turns.map(whole => {
    row.find(whole) else panic("any turn can be reached from any other")
  }))

  Arithmetic { combined, rest }
}

fn is_square(rows: List<List<Turn>>) -> Bool {
  rows.size == turn_count and rows.all(row => row.size == turn_count)
}

fn sources_of_both(one: Turn, another: Turn) -> List<Unit> {
  sources[another].map(unit => sources[one][unit])
}

proof fn turns_combine(known: Arithmetic, start: Position, one: Turn, another: Turn) {
  claim spelling(turned(start, one).slots, another)
    == spelling(start.slots, known.combined[one][another])

  prove turns[one] == one and turns[another] == another
  prove sources[known.combined[one][another]] == sources_of_both(one, another)
}

proof fn turns_complete(known: Arithmetic, start: Position, one: Turn, whole: Turn) {
  claim spelling(turned(start, one).slots, known.rest[one][whole]) == spelling(start.slots, whole)

  prove turns[one] == one and turns[whole] == whole

  turns_combine(known, start, one, known.rest[one][whole])
}

proof fn turns_undo(known: Arithmetic, start: Position, one: Turn) {
  claim turned(turned(start, one), known.rest[one][0]) == start

  turns_complete(known, start, one, 0)
  prove every unit: Unit { ball.units[unit] == unit and sources[0][unit] == unit }
}
