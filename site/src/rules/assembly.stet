// An order in which to build the ball from real paper. The order of play won't do, since a game can
// leave units hanging in the air.
import ./ball { Unit }
import ./position { Position }

pub const units_a_stage = 5

pub table Stage | title: Str            | unit_names: Str {
  star          | "Make a star"         | "AB AC AD AE AF"
  crown         | "Close five peaks"    | "BC CD DE EF BF"
  belt          | "Start the belt"      | "BG CG CH DH DI"
  buckle        | "Finish the belt"     | "EI EJ FJ FK BK"
  rim           | "Draw it in"          | "GH HI IJ JK GK"
  lid           | "Close the last star" | "GL HL IL JL KL"
}

pub fn Stage.units(self) -> List<Unit> { ball.units_named(@unit_names) }

pub const order: List<Unit> = Stage.all.flat_map(stage => stage.units())

pub fn number_of(unit: Unit) -> Int {
  claim never panics
  claim 1 <= result <= 30 and order[result - 1] == unit

  1 + (order.find(unit) else panic("every unit has a number"))
}

// The tucks to make as a unit goes in: its flaps go `into` some earlier units, and it takes flaps
// `from` others.
pub data Joins { into: List<Unit>, from: List<Unit> }

pub fn joins_of(unit: Unit) -> Joins {
  // Each tuck is made once, when the later of its two units goes in.
  claim every other: Unit {
    result.into.has(other) == (ball.tucks_into(unit, other) and number_of(other) < number_of(unit))
  }

  claim every other: Unit {
    result.from.has(other) == (ball.tucks_into(other, unit) and number_of(other) < number_of(unit))
  }

  earlier = order[..number_of(unit) - 1]
  Joins {
    into: earlier.filter(other => ball.tucks_into(unit, other)),
    from: earlier.filter(other => ball.tucks_into(other, unit)),
  }
}

// As much of a finished ball as has been built by the end of a stage.
pub fn built_by(stage: Stage, finished: Position) -> Position {
  claim every unit: Unit {
    is_in = number_of(unit) <= (Int(stage) + 1) * 5
    result.slots[unit] == if is_in { finished.slots[unit] } else { :open }
  }

  var built = finished
  for unit in order[(Int(stage) + 1) * units_a_stage..] { built.slots[unit] = :open }
  built
}

// The build tries every stage, and the claim below rests on that.
const stages_follow_the_order: Bool = Stage.all.all(stage => {
  stage.units().map(number_of) == List.filled_by(5, place => 5 * Int(stage) + place + 1)
})

// The six stages list the numbers from 1 to 30, and each unit has its own.
pub proof fn the_stages_have_every_unit_once(unit: Unit, other: Unit) {
  claim Stage.all.size == 6 and stages_follow_the_order
  claim order.size == 30 and (number_of(unit) == number_of(other)) == (unit == other)
}

test "every unit after the first joins an earlier one, and all sixty flaps get tucked" {
  tucks = order.map(joins_of).map(joins => joins.into.size + joins.from.size)
  expect tucks[1..].all(count => count > 0)
  expect tucks.sum() == 60
}
