import test_tabs { BrowserTab, css, open_tab }
import ../driver { look_at, resume_game }
import ../rules/examples { seven_to_five }
import ../shape/flat
import ../shape/space { Spot }

with test_tabs

// All six pulls are spent, and five of those slots are then filled by the other player.
const with_pulls = "BG FJ FJ AF DE GH EJ GL GK AD HI AB FJ CH GL CG BF JL GL HI IL "
  + "GK EI JK AF DH HI BF FK CD KL AC AF BF AE DI BC GK IJ HL EF BK"

// The first player makes the first move, and every other one after it.
fn is_coral(moves: Str, unit: Unit) -> Bool {
  turn = examples.units(moves).find_last_where(move => move == unit) else panic("never played")
  turn % 2 == 0
}

fn open_diagram(moves: Str = seven_to_five) -> BrowserTab {
  tab = resume_game(moves)
  tab.click("See how to fold it")
  tab
}

test "the diagram lists the paper to use and the tucks to make" {
  tab = open_diagram()
  expect tab.texts(css(".supplies li")) == ["15 Coral squares", "15 Indigo squares"]
  expect tab.count(css(".folds svg")) == 5
  steps = tab.texts(css(".stages li"))
  expect steps.size == 30
  expect steps[..6] == [
    "1 Coral. Hold it with its pockets out.",
    "2 Coral. Tuck it into 1.",
    "3 Coral. Tuck it into 2.",
    "4 Indigo. Tuck it into 3.",
    "5 Indigo. Tuck it into 4. Tuck 1 into it.",
    "6 Coral. Tuck it into 2. Tuck 1 into it.",
  ]
  expect steps[29] == "30 Indigo. Tuck it into 24 and 26. Tuck 25 and 29 into it."
}

test "the steps give each unit's color as it was played, and all sixty tucks" {
  steps = open_diagram(moves: with_pulls).texts(css(".stages li"))
  expect steps.size == 30

  // Follow them as a folder would, noting whose flap goes into whose pocket.
  var tucks = List<(Unit, Unit)>()
  for place, step in steps {
    (unit, sentences) = (assembly.order[place], step.split_text(". ").list())
    expect sentences[0]
      == "{place + 1} {if is_coral(with_pulls, unit) { "Coral" } else { "Indigo" }}"
    for sentence in sentences[1..] {
      for word in sentence.replace(".", "").words() {
        number = word.to_int() else continue
        expect number <= place
        other = assembly.order[number - 1]
        tucks.push(if sentence.starts_with("Tuck it into") { (unit, other) } else { (other, unit) })
      }
    }
  }

  expect tucks.size == 60 and Set.of(tucks).size == 60
  expect tucks.all(((flap, pocket)) => ball.tucks_into(flap, pocket))
}

test "the chart has each unit in the color of whoever played it" {
  moves = each(seven_to_five, with_pulls)
  tab = open_diagram(moves: moves)
  for unit in ball.units {
    // The middle of a unit is under its number, so this looks beside that.
    spot = flat.project(solid.middle(unit).toward(solid.facets_of(unit)[0].peak, 0.47))
    expect look_at(tab, css("#chart"), spot) == if is_coral(moves, unit) { :coral } else { :indigo }
  }
}

test "a stage's picture has only the units that are in by then" {
  tab = open_diagram()
  (star, crown) = (css("section:nth-child(1) > canvas"), css("section:nth-child(2) > canvas"))
  (on_ab, on_de) = (Spot { y: -0.2 }, Spot { x: 0.2, y: 0.64 })
  expect (look_at(tab, star, on_ab), look_at(tab, star, on_de)) == (:coral, :blank)
  expect look_at(tab, crown, on_de) == :coral
}

test "there's a diagram only while the ball is complete" {
  tab = open_diagram()
  open_tab("/").click("Undo")
  expect driver.headline(tab) == "Indigo to play"
  expect not tab.is_visible("See how to fold it")
}
