import test_tabs
import ../driver { ask_for_hint, hint, open_game, resume_game }
import ../rules/examples

with test_tabs

expect verdict(Evaluation { score: -144 }, "Coral", "Indigo") == "Indigo looks 1.5 points ahead."
expect verdict(Evaluation { score: 20 }, "Coral", "Indigo") == "It looks even."
expect verdict(Evaluation { is_exact: true }, "Coral", "Indigo") == "With best play, it’s a draw."
expect suggestion(examples.played(""), [0, 1, 2]) == "Try AB. AC and AD are as good."
expect suggestion(examples.played(""), ball.units) == "Try AB. 29 others are as good."

expect suggestion(examples.played("AB CH KL"), examples.units("AC AB AD KL"))
  == "Try AC. Pulling out AB, AD and pulling out KL are as good."

expect suggestion(examples.played("AB"), ball.units) == "Try pulling out AB. 29 others are as good."

test "an exact verdict gives both sides' points, whoever is to move" {
  points = each(7..=12)
  lead = points - (12 - points)
  for (score, winner) in [(lead * point_worth, "Coral"), (-lead * point_worth, "Indigo")] {
    expect verdict(Evaluation { score, is_exact: true }, "Coral", "Indigo")
      == "With best play, {winner} wins {points} to {12 - points}."
  }
}

type Picks = List<u8> where 1 <= it.size <= 4

test "a suggestion's words mean just its moves, in order" (choices: [u8; 6], picks: Picks) {
  at = examples.wandered(choices)
  pulls = at.moves().filter(move => at.slots[move].is_filled())
  inserts = at.moves().filter(move => not pulls.has(move))
  moves = picks.map(pick => {
    kind = if pick % 2 == 1 and not pulls.is_empty() { pulls } else { inserts }
    kind[Int(pick) / 2 % kind.size]
  })

  // Read it as a person would. A bare name is an insert, and a name after "pulling out" is a pull.
  var meant = List<(Unit, Bool)>()
  for sentence in suggestion(at, moves).split_text(". ") {
    expect sentence[0] is 'A'..='Z' and not sentence[1..].contains("Pulling")
    words = sentence.upper_ascii().replace(",", "").replace(".", "").words().list()
    for place, word in words {
      unit = ball.unit_named(word) else continue
      meant.push((unit, words[..place].join(" ").ends_with("PULLING OUT")))
    }
  }

  expect meant == moves.map(move => (move, pulls.has(move)))
}

test "the panel counts moves, and turned copies as one" {
  tab = open_game()
  expect tab.is_visible("There are 30 moves, but turn the ball and they’re all the same.")
  driver.play_on_map(tab, "AB")
  expect tab.is_visible("There are 30 moves, but turn the ball and only 16 differ.")
  driver.play_on_map(tab, "AC")
  expect tab.is_visible("There are 29 moves, and no two are turned copies.")
}

test "two games that differ by a turn show the same evaluation" {
  set_time_limit(120s)

  // The second is the first, moved from point A to point L.
  (one, other) = (resume_game("AB AC AD"), resume_game("KL JL IL", browser: "other"))
  ask_for_hint(one)
  ask_for_hint(other)
  expect hint(one).size == 5 and hint(one)[1..] == hint(other)[1..]
}

test "near the end a hint knows the result, and it goes with its position" {
  // Both sides spend their pulls, and then all but HL and KL are filled. Coral
  // has seven points, and KL would be its third unit at K.
  tab = resume_game(examples.all_but_last(examples.one_slot_left))
  ask_for_hint(tab)
  expect hint(tab)[..2] == ["Try KL.", "With best play, Coral wins 8 to 4."]
  expect hint(tab)[2..] == ["2", "6", "0"]
  tab.click("Insert KL")
  expect hint(tab) == []
  ask_for_hint(tab)
  expect hint(tab)[..2] == ["Try HL.", "With best play, Coral wins 8 to 4."]
}

test "with one slot left and no pulls, there's one move and one position to weigh" {
  tab = resume_game(ball.units[..29].map(ball.unit_name).join(" "), pulls: (0, 0))
  expect tab.is_visible("There’s just one move.")
  ask_for_hint(tab)
  expect hint(tab) == ["Try KL.", "With best play, Coral wins 7 to 5.", "1", "1", "0"]
}

test "a hint that arrives after the next move isn't shown" {
  tab = open_game()
  tab.click("Hint")
  driver.play_on_map(tab, "GH")
  expect hint(tab) == [] and tab.value("Unit to inspect") == "GH"
}

fn hint_after(moves: Str, browser: Str = "tab") -> List<Text> {
  tab = resume_game(moves, browser: browser)
  ask_for_hint(tab)
  hint(tab)
}

test "an endgame with no turned copies counts none, whichever way the ball is turned" {
  one = hint_after(
    "AB CH FK GL JK EI CH AB HI KL IL FJ BK BC GK IL KL "
      + "AF EF DH CH HL JL GH EJ EJ DI CD AF IJ AC DE AF CG"
  )
  turned = hint_after(
    "AC DI BG HL GK FJ DI AC IJ GL JL BK CG CD GH JL GL "
      + "AB BF EI DI IL KL HI FK FK EJ DE AB JK AD EF AB DH",
    browser: "other",
  )
  expect one[..2] == ["Try AB. 7 others are as good.", "With best play, Indigo wins 7 to 5."]
  expect (one[2], one[4]) == ("8", "0")
  expect turned[0] == "Try AC. 7 others are as good."
  expect turned[1..] == one[1..]
}

test "a drawn endgame with no turned copies counts none" {
  said = hint_after(
    "AD JK IJ DI CG BC FK BG HI DH BG CD KL CG GL DE CD BK "
      + "JL EJ CD BG BG AD EF GL AD FJ AE AF GL BF CG BG CH"
  )
  expect said[..2] == ["Try AB. 4 others are as good.", "With best play, it’s a draw."]
  expect said[4] == "0"
}

test "on an empty ball turned copies are real, and a hint sees seven moves ahead" {
  set_time_limit(120s)
  said = hint_after("")
  expect said[2].to_int() is some(depth) and depth >= 7
  expect said[4].replace(",", "").to_int() is some(copies) and copies > 0
}

test "a hint goes by the pulls that each player has" {
  (first, second, suggested, foreseen) = each(
    (0, 0, "Try BG.", "With best play, it’s a draw."),
    (1, 0, "Try pulling out BK.", "With best play, Coral wins 7 to 5."),
    (0, 1, "Try BG. CD, CG and EI are as good.", "With best play, Indigo wins 7 to 5."),
  )
  moves = "AC AB JL AD DH AF IL EJ BF DI KL DE JK GL FJ FK HI GK BC EF HL AE IJ BK CH GH"
  tab = resume_game(moves, pulls: (first, second))
  ask_for_hint(tab)
  expect hint(tab)[..2] == [suggested, foreseen]
}

test "a hint says when its move is a pull" {
  said = hint_after(
    "BC BF FJ GH GK GL AC DI IL KL CD IJ EI JK BF EJ HI CG AD "
      + "AF AF AE AF EF AE FK DH HL DE CH JL GK BG GK AB AE BF"
  )
  expect said[..2] == ["Try pulling out BF.", "With best play, Indigo wins 7 to 5."]
}

test "a hint says when a move that's as good is a pull" {
  said = hint_after(
    "BK JK BC GL AF HL IJ DI BF BC AC AD GH DE CH JL FK CD "
      + "FJ AE KL CG CD AF EJ DH BC BG AB IL AF EI HI EF CD"
  )
  expect said[..2] == ["Try GK. Pulling out KL is as good.", "With best play, Coral wins 7 to 5."]
}
