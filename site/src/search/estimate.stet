// A quick guess at who is ahead, for where the search stops looking.
import ../rules/ball { Point }
import ../rules/position { Player, Position }
import ../rules/turning { Turn }

part estimate_proof

// What it's worth to be sure of one point. On a finished ball, a guess is exactly this much for
// each point of the lead.
pub const point_worth = 96

const pull_worth = 6

// How far the player who is to move seems to be ahead.
pub fn estimate(at: Position) -> Int {
  spec spare_pulls = at.pulls_left(at.mover) - at.pulls_left(at.mover.rival())
  claim never panics
  claim terminates
  claim -1200 <= result <= 1200
  claim result
    == ball.points.sum(point => estimate_point(at, point))
      + Int(not at.is_complete()) * pull_worth * spare_pulls

  var total = 0
  for point in 0..ball.point_count {
    invariant total == ball.points[..point].sum(it => estimate_point(at, it))

    total += estimate_point(at, point)
  }

  if at.is_complete() { return total }
  total + pull_worth * (at.pulls_left(at.mover) - at.pulls_left(at.mover.rival()))
}

// A player's units at a point. Those that can't be pulled are safe.
data Stake { units: Int = 0, safe: Int = 0 }

fn estimate_point(at: Position, point: Point) -> Int {
  claim never panics
  claim -96 <= result <= 96

  (mine, theirs) = (stake(at, point, at.mover), stake(at, point, at.mover.rival()))
  2 * edge(mine.units, theirs.units) + edge(mine.safe, theirs.safe)
}

fn stake(at: Position, point: Point, player: Player) -> Stake {
  claim result.units == at.share(point, player)
  claim result.safe
    == max(at.locked_share(point, player), result.units - at.pulls_left(player.rival()))

  var locked = 0, loose = 0
  for unit in ball.units_at[point] {
    match at.slots[unit] {
      :locked(owner) if owner == player => locked += 1
      :loose(owner) if owner == player => loose += 1
      else => {}
    }
  }

  Stake { units: locked + loose, safe: locked + max(loose - at.pulls_left(player.rival()), 0) }
}

// How much likelier one side is to take a point than the other, in 32nds, if coin tosses filled the
// rest of its slots.
table edge(mine: Int, theirs: Int) -> Int {
  3..=5 | _     => 32
  2     | 0     => 24
  2     | 1     => 16
  1     | 0     => 12
  0     | 1     => -12
  1     | 2     => -16
  0     | 2     => -24
  _     | 3..=5 => -32
  _     | _     => 0
}
