// Says in words what's in one slot, and offers its move.
import ../rules/ball { Point, Unit }
import ../rules/position { Player }
import ../state/attention
import ../state/shown

fn state_of(unit: Unit) -> Text {
  match shown.now.slots[unit] {
    :open => "empty"
    :barred => "just pulled"
    :loose(owner) => "{shown.paper_name(owner)}, loose"
    :locked(owner) => "{shown.paper_name(owner)}, locked"
  }
}

fn prospects_of(unit: Unit) -> Text {
  (one, other) = ball.holders[unit]
  missing = [one, other].filter(holder => not shown.now.slots[holder].is_filled())
  wanted = missing.map(ball.unit_name).join(" and ")
    + if missing.size == 1 { " is" } else { " are" }
  match shown.now.slots[unit] {
    :open if missing.is_empty() => "Both flaps are waiting, so a unit here locks at once."
    :open => "A unit here would lock once {wanted} in."
    :barred => "Nothing can go back in here until next turn."
    :loose(_) => "It locks once {wanted} in."
    :locked(_) => "It can never be pulled out."
  }
}

fn offer_for(unit: Unit) -> Text {
  if shown.is_computers_turn { return "Wait for your turn" }
  match shown.now.ruling(unit) {
    :insert => "Insert {ball.unit_name(unit)}"
    :pull => "Pull out {ball.unit_name(unit)}"
    :is_locked => "Locked for good"
    :is_own => "Only a rival can pull it"
    :is_barred => "Barred for this turn"
    :no_pulls => "No pulls left"
  }
}

pub view Inspector() {
  live chosen_name = attention.inspected.map(ball.unit_name) else ""

  <div class="inspector slip" class.offering={not shown.is_replay}>
    <select
      aria-label="Unit to inspect"
      value={@chosen_name}
      on.change={attention.bring_round(ball.unit_named(value) else return)}
    >
      <option value="" disabled>"Inspect a unit…"</option>
      for unit in ball.units {
        <option value={ball.unit_name(unit)}>"{ball.unit_name(unit)}: {state_of(unit)}"</option>
      }
    </select>
    if attention.inspected is some(unit) {
      <p class="prospects">{prospects_of(unit)}</p>
      <div class="tallies">
        <Tally point={ball.ends[unit].0}/>
        <Tally point={ball.ends[unit].1}/>
      </div>
      if not shown.is_replay {
        <button
          class="primary"
          disabled={not shown.can_play(unit)}
          on.click={attention.play_inspected()}
        >
          {offer_for(unit)}
        </button>
      }
    } else {
      <p class="prospects">
        "Striped units are loose, and plain ones are locked. The small triangles are flaps. A unit locks when two lie on it."
      </p>
    }
  </div>
}

view Tally(point: Point) {
  live shares = Player.all.map(player => shown.now.share(point, player))
  live summary = "{ball.point_name(point)}: {@shares[0]} {shown.paper_name(:first)}, {@shares[1]} {shown.paper_name(:second)}"

  <span class="tally" role="img" aria-label={@summary}>
    <b>{ball.point_name(point)}</b>
    for place in 0..5 {
      <i class.first={place < @shares[0]} class.second={place >= 5 - @shares[1]}></i>
    }
  </span>
}
