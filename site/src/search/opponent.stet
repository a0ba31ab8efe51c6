// Who a person can play against. The computer's players are named for origami models.
import json { Json }
import ./search { Effort }

pub const best_effort = Effort { most_depth: 42, budget: 400_000 }

pub table Opponent | title: Str | manner: Str {
  boat             | "Boat"     | "gentle"
  crane            | "Crane"    | "steady"
  dragon           | "Dragon"   | "fierce"
  friend           | "A friend" | "on this screen"
}

pub Opponent is Json

pub table effort_of(opponent: Opponent) -> Effort? {
  :boat   => Effort { ..best_effort, most_depth: 1, slack: 30 }
  :crane  => Effort { ..best_effort, most_depth: 2, slack: 6 }
  :dragon => best_effort
  :friend => none
}

// A hint has no slack, so it suggests only the best moves. Every opponent looks ahead, so none
// plays at random.
pub proof fn efforts_are_in_earnest(opponent: Opponent) {
  claim best_effort.slack == 0 and best_effort.most_depth >= 42
  claim (effort_of(opponent) is none) == (opponent == :friend)
  claim if effort_of(opponent) is some(effort) { effort.most_depth >= 1 }
}
