// The lemmas which say that an estimate is exact at the end, and doesn't notice a turn.
part of estimate

pub proof fn a_finished_ball_is_no_guess(at: Position) {
  require at.is_lawful() and at.is_complete()
  claim estimate(at) == point_worth * at.lead()

  position.play_stops_when_the_ball_is_complete(at)
  prove every point: Point {
    estimate_point(at, point)
      == 96 * (Int(at.claimant(point) == at.mover) - Int(at.claimant(point) == at.mover.rival()))
  } by {
    prove every player: Player { at.locked_share(point, player) == at.share(point, player) }
  }

  prove every n in 0..=12 {
    ball.points[..n].sum(point => estimate_point(at, point))
      == 96 * (
        ball.points[..n].count(point => at.claimant(point) == at.mover)
          - ball.points[..n].count(point => at.claimant(point) == at.mover.rival())
      )
  }
}

pub proof fn a_turn_changes_no_estimate(at: Position, turn: Turn) {
  claim estimate(turning.turned(at, turn)) == estimate(at)

  (other, from) = (turning.turned(at, turn), turning.point_sources[turn])
  prove every point: Point {
    estimate_point(other, point) == estimate_point(at, from[point])
  } by {
    turning.points_turn_with_the_ball(at, turn, point, at.mover)
    turning.points_turn_with_the_ball(at, turn, point, at.mover.rival())
  }

  prove every n in 0..=12 {
    ball.points[..n].sum(point => estimate_point(other, point))
      == from[..n].sum(point => estimate_point(at, point))
  }

  // The same twelve figures are added up, in another order.
  turning.a_turn_shuffles_the_points(turn)
  permutation_sum(from, ball.points, point => estimate_point(at, point))
  prove ball.points[..12] == ball.points and from[..12] == from
  turning.a_turn_leaves_the_end_as_near(at, turn)
}
