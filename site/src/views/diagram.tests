import test_tabs { BrowserTab, css, open_tab }
import ../driver { look_at, resume_game }
import ../rules/examples { seven_to_five }
import ../shape/flat
import ../shape/space { Spot }

with test_tabs

fn open_diagram() -> BrowserTab {
  tab = resume_game(seven_to_five)
  tab.click("See how to fold it")
  tab
}

test "the diagram lists the paper to use and the tucks to make" {
  tab = open_diagram()
  expect tab.texts(css(".supplies li")) == ["15 Coral squares", "15 Indigo squares"]
  expect tab.count(css(".folds svg")) == 5
  steps = tab.texts(css(".stages li"))
  expect steps.size == 30
  expect steps[..6] == [
    "1 Coral. Hold it with its pockets out.",
    "2 Coral. Tuck it into 1.",
    "3 Coral. Tuck it into 2.",
    "4 Indigo. Tuck it into 3.",
    "5 Indigo. Tuck it into 4. Tuck 1 into it.",
    "6 Coral. Tuck it into 2. Tuck 1 into it.",
  ]
  expect steps[29] == "30 Indigo. Tuck it into 24 and 26. Tuck 25 and 29 into it."
}

test "the chart has each unit in the color of whoever played it" {
  tab = open_diagram()
  for turn, name in seven_to_five.words().list() {
    // The middle of a unit is under its number, so this looks beside that.
    unit = examples.unit(name)
    spot = flat.project(solid.middle(unit).toward(solid.facets_of(unit)[0].peak, 0.47))
    expect look_at(tab, css("#chart"), spot) == if turn % 2 == 0 { :coral } else { :indigo }
  }
}

test "a stage's picture has only the units that are in by then" {
  tab = open_diagram()
  (star, crown) = (css("section:nth-child(1) > canvas"), css("section:nth-child(2) > canvas"))
  (on_ab, on_de) = (Spot { y: -0.2 }, Spot { x: 0.2, y: 0.64 })
  expect (look_at(tab, star, on_ab), look_at(tab, star, on_de)) == (:coral, :blank)
  expect look_at(tab, crown, on_de) == :coral
}

test "there's a diagram only while the ball is complete" {
  tab = open_diagram()
  open_tab("/").click("Undo")
  expect driver.headline(tab) == "Indigo to play"
  expect not tab.is_visible("See how to fold it")
}
