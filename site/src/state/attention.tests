import test_tabs { BrowserTab, css, wait }
import ../driver { ask_for_hint, hint, on_ball, on_map, report, resume_game, the_ball, the_map }
import ../rules/examples

with test_tabs

test "a hint that arrives after a unit is chosen doesn't take its place" {
  tab = resume_game(examples.six_slots_left)
  tab.press("h")
  tab.press_in(the_ball, "down")
  expect tab.value("Unit to inspect") == "DE" and hint(tab) == []
  wait(1s)
  expect hint(tab)[0] == "Try BG."
  tab.press("enter")
  expect report(tab).starts_with("Coral inserted DE")
}

// Each of these comes in two halves: choosing a unit, and then playing it.
type Way = arrows | list | finger_on_ball | finger_on_map | slow_click | slow_tap

fn tap_on(tab: BrowserTab, target: Str, name: Str) {
  driver.tap_at(tab, target, if target == the_ball { on_ball(name) } else { on_map(name) })
}

fn choose_de(tab: BrowserTab, way: Way) {
  match way {
    :arrows => tab.press_in(the_ball, "down")
    :list => tab.type("Unit to inspect", "DE: empty")
    :finger_on_ball => tap_on(tab, the_ball, "DE")
    :finger_on_map => tap_on(tab, the_map, "DE")
    :slow_click => {
      driver.point_to(tab, the_ball, on_ball("DE"))
      tab.pointer_down()
    }
    :slow_tap => driver.touch_at(tab, the_ball, on_ball("DE"))
  }
}

fn play_de(tab: BrowserTab, way: Way) {
  match way {
    :arrows => tab.press("enter")
    :list => tab.click(css(".inspector button"))
    :finger_on_ball => tap_on(tab, the_ball, "DE")
    :finger_on_map => tap_on(tab, the_map, "DE")
    :slow_click => tab.pointer_up()
    :slow_tap => {
      tab.finger_up()
      tap_on(tab, the_ball, "DE")
    }
  }
}

test "however a unit is chosen while a hint is on its way, that's the unit that's played" {
  set_time_limit(120s)
  way = each(Way.all)
  tab = resume_game(examples.six_slots_left)
  tab.press("h")
  choose_de(tab, way)
  expect hint(tab) == []
  wait(1s)
  expect hint(tab)[0] == "Try BG."
  play_de(tab, way)
  expect report(tab).starts_with("Coral inserted DE")
}

test "a hint does replace a unit that was chosen before it was asked for" {
  set_time_limit(120s)
  way = each(Way.arrows, Way.list, Way.finger_on_ball, Way.finger_on_map)
  tab = resume_game(examples.six_slots_left)
  choose_de(tab, way)
  ask_for_hint(tab)
  expect tab.value("Unit to inspect") == "BG"
}

test "a friend's first tap on the unit that just went in only inspects it" {
  tab = resume_game("")
  for expected in ["Coral to play", "Indigo to play", "Indigo to play", "Coral to play"] {
    tap_on(tab, the_ball, "AB")
    wait(1s)
    expect driver.headline(tab) == expected
  }
}

type Change = tapped_in | inserted | undone | tapped_in_and_undone | answered | moved_elsewhere

test "whatever changes the game, it then takes two taps to play the unit that was being inspected" {
  set_time_limit(180s)
  change = each(Change.all)

  // The ball turns to show the computer's move, so then only the map has DE in the same place.
  target = if change == :answered { the_map } else { each(the_ball, the_map) }
  tab = resume_game("KL", against: if change == :answered { "boat" } else { "friend" })
  before = tab.stored(:local, "game")
  tap_on(tab, target, "DE")
  match change {
    :tapped_in => tap_on(tab, target, "DE")
    :inserted => tab.click("Insert DE")
    :undone => tab.click("Undo")
    :tapped_in_and_undone => {
      tap_on(tab, target, "DE")
      tab.click("Undo")
    }
    :answered => wait(1s)
    :moved_elsewhere => tab.store(:local, "game", driver.saved_game("KL DE"))
  }

  wait(1s)
  changed = tab.stored(:local, "game")
  expect changed != before
  tap_on(tab, target, "DE")
  expect tab.stored(:local, "game") == changed
  tap_on(tab, target, "DE")
  expect tab.stored(:local, "game") != changed and report(tab).contains(" DE")
}

test "one tap plays a unit that a hint or the list has just brought round" {
  tab = resume_game(examples.six_slots_left)
  if each(true, false) { tab.click("Hint") } else { tab.type("Unit to inspect", "BG: empty") }
  wait(1s)
  tap_on(tab, the_map, "BG")
  expect report(tab).starts_with("Coral inserted BG")
}
