import ../rules/examples { all_but_last, first_moves, seven_to_five, units, without_first }

test "a link has the first paper, the opponent, the person's side and the moves" {
  chosen = Setup { papers: :kingfisher, opponent: :crane, seat: :second }
  played = finished.of(chosen, units(seven_to_five)) else panic("unfinished")
  expect write(played)
    == "amber-crane-second-AB-AE-AC-AF-AD-BF-BC-BK-BG-CH-CG-CD-DE-DH-DI-GH-EF-EI-EJ-GL-FJ-HI-FK-JL"
      + "-GK-IJ-IL-JK-HL-KL"
}

test "any finished game's link opens that game" (chosen: Setup, choices: [u8; 42]) {
  moves = examples.whole_game(choices, allowance: chosen.allowance)
  played = finished.of(chosen, moves) else panic("unfinished")
  expect parse(write(played)) == played and played.game.moves == moves
}

test "side doesn't count between friends" {
  opened = parse(examples.link(seven_to_five, setup: "rose-friend-second"))
  expect opened.map(write) == examples.link(seven_to_five, setup: "rose-friend-first")
}

test "a link with a wrong move, or too few or too many, is refused whole" {
  moves = each(
    all_but_last(seven_to_five),
    seven_to_five + " AB",
    "{first_moves(seven_to_five, 7)} AB {without_first(seven_to_five, 7)} AB",
    "AB AL {without_first(seven_to_five, 1)}",
    "BA {without_first(seven_to_five, 1)}",
    seven_to_five.lower_ascii(),
    seven_to_five + " ",
    seven_to_five + " é",
    "",
  )
  expect parse(examples.link(moves)) is none
}

test "a link whose first three words aren't a setup is refused" {
  words = each(
    "coral-heron-first",
    "indigo-friend-first",
    "sunset-friend-first",
    "coral-friend-third",
    "friend-coral-first",
    "coral-friend",
    "",
  )
  expect parse(examples.link(seven_to_five, setup: words)) is none and parse(words) is none
}

test "a link gives both players' pulls before the moves, unless they're three each" {
  (first, second, words) = each((0, 2, "-0-2"), (3, 0, "-3-0"), (0, 0, "-0-0"), (3, 3, ""))
  chosen = Setup { opponent: :friend, allowance: Allowance { first, second } }
  played = finished.of(chosen, units(seven_to_five)) else panic("unfinished")
  expect write(played) == examples.link(seven_to_five, setup: "coral-friend-first{words}")
  expect parse(write(played)) == played
}

test "a link with more pulls than its numbers allow is refused" {
  // Coral pulls three times in this game, and Indigo once.
  (first, second) = (each(0..=3), each(0..=2))
  opened = parse(examples.link(examples.six_all, setup: "coral-friend-first-{first}-{second}"))
  expect (opened is not none) == (first == 3 and second >= 1)
}

test "a link whose numbers aren't as the page writes them is refused" {
  numbers = each("3-3", "4-0", "0-4", "1", "1-", "-1-1", "1-1-1", "01-1", "1-+1", "11", "1-one")
  expect parse(examples.link(seven_to_five, setup: "coral-friend-first-{numbers}")) is none
  expect parse("coral-friend-first-{numbers}") is none
}
