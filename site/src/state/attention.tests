import test_tabs { BrowserTab, css, wait }
import ../driver { on_ball, on_map, report, resume_game, the_ball, the_map }
import ../rules/examples

with test_tabs

test "a hint that arrives after a unit is chosen doesn't take its place" {
  tab = resume_game(examples.six_slots_left)
  tab.press("h")
  tab.press_in(the_ball, "down")
  expect tab.value("Unit to inspect") == "DE" and tab.count(css(".suggestion")) == 0
  wait(1s)
  expect tab.texts(css(".suggestion")) == ["Try AE."]
  tab.press("enter")
  expect report(tab).starts_with("Coral inserted DE")
}
