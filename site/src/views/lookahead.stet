// What the search makes of the position.
import ../rules/ball { Unit }
import ../rules/position { Position }
import ../search/estimate { point_worth }
import ../search/search { Evaluation }
import ../state/advice { Hint }
import ../state/news
import ../state/shown

fn choices() -> Text {
  (moves, distinct) = (shown.now.moves().size, search.distinct_replies(shown.now).size)
  if moves == 1 { return "There’s just one move." }
  if distinct == moves {
    return "There are {moves} moves, and no two are turned copies."
  }

  if distinct == 1 {
    return "There are {moves} moves, but turn the ball and they’re all the same."
  }

  "There are {moves} moves, but turn the ball and only {distinct} differ."
}

fn verdict(found: Evaluation, mover: Str, rival: Str) -> Text {
  leader = if found.score > 0 { mover } else { rival }
  if found.is_exact {
    points = (ball.point_count + found.score.abs() / point_worth) / 2
    if found.score == 0 { return "With best play, it’s a draw." }
    return "With best play, {leader} wins {points} to {ball.point_count - points}."
  }

  lead = F64(found.score.abs()) / F64(point_worth)
  if lead < 0.25 { "It looks even." } else { "{leader} looks {lead.to_fixed(1)} points ahead." }
}

fn move_name(at: Position, move: Unit) -> Text {
  name = ball.unit_name(move)
  if at.ruling(move) == :pull { "pulling out {name}" } else { name }
}

fn capitalized(words: Str) -> Text { words[..1].upper_ascii() + words[1..] }

fn suggestion(at: Position, moves: [Unit]) -> Text {
  others = moves[1..].map(move => move_name(at, move))
  "Try {move_name(at, moves[0])}." + match others.size {
    0 => ""
    1 => " {capitalized(others[0])} is as good."
    2..=3 => " {capitalized(news.listed(others))} are as good."
    else => " {others.size} others are as good."
  }
}

pub view Lookahead() {
  live summary = choices()

  <section class="advice slip" aria-label="Looking ahead">
    <h3>"Looking ahead"</h3>
    <p class="choices">{@summary}</p>
    <div role="status">
      if advice.hint is some(hint) { <Findings hint={hint}/> }
    </div>
  </section>
}

view Findings(hint: Hint) {
  mover = hint.asked_at.mover

  <p class="suggestion">{suggestion(hint.asked_at, hint.moves)}</p>
  <p class="verdict">
    {verdict(hint.found, shown.paper_name(mover), shown.paper_name(mover.rival()))}
  </p>
  <dl>
    <dt>"Moves ahead"</dt><dd>"{hint.found.depth}"</dd>
    <dt>"Positions weighed"</dt><dd>{hint.found.positions_seen.with_commas()}</dd>
    <dt>"Turned copies skipped"</dt><dd>{hint.found.copies_recognized.with_commas()}</dd>
  </dl>
}
