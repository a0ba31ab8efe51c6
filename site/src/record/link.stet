// A finished game as one line of words, such as "amber-crane-second-AB-AE-AC" and so on. Unless
// the pulls were three each, both numbers come before the moves: "amber-crane-second-0-2-AB".
import ../paint/paper { Papers }
import ../rules/ball { Unit }
import ../rules/position { Allowance, Player, PullCount, three_each }
import ../search/opponent { Opponent }
import ./finished { Finished }
import ./setup { Setup }

part link_proof

pub fn write(played: Finished) -> Text {
  claim spells(result.parts('-'), played.setup, played.game.moves)

  chosen = played.setup
  var text = "{chosen.papers.first.name}-{chosen.opponent.name}-{chosen.seat.name}"

  // The shelf is filed by link, so a game with three each has to keep the one that it always had.
  if chosen.allowance != three_each {
    text.add("-{chosen.allowance.first}-{chosen.allowance.second}")
  }

  for done, move in played.game.moves {
    invariant spells(text.parts('-'), chosen, played.game.moves[..done])

    text.add("-{ball.unit_name(move)}")
  }

  text
}

pub fn parse(text: Str) -> Finished? {
  // A link opens only the game that it spells in full. Between friends, it may name either side.
  claim if result is some(opened) {
    either = if opened.setup.opponent == :friend {
      Setup { ..opened.setup, seat: :second }
    } else {
      opened.setup
    }

    spells(text.parts('-'), opened.setup, opened.game.moves)
      or spells(text.parts('-'), either, opened.game.moves)
  }

  (chosen, moves) = try read_words(text)
  finished.of(chosen, moves)
}

fn read_words(text: Str) -> (Setup, List<Unit>)? {
  claim if result is some((setup, units)) { spells(text.parts('-'), setup, units) }
  claim every setup: Setup {
    every units: List<Unit> {
      if spells(text.parts('-'), setup, units) { result is not none }
    }
  }

  words = text.split('-').list()
  if words.size < 3 { return none }
  allowance = read_allowance(words) else three_each
  chosen = Setup {
    papers: try Papers.all.first_where(papers => papers.first.name == words[0]),
    opponent: try Opponent.from_name(words[1]),
    seat: try Player.from_name(words[2]),
    allowance,
  }

  // A written "3-3" is left among the moves, and refused there.
  start = if allowance == three_each { 3 } else { 5 }
  var moves = List<Unit>()
  for done, word in words[start..] {
    invariant spells(text.parts('-')[..start + done], chosen, moves)

    moves.push(try ball.unit_named(word))
  }

  (chosen, moves)
}

fn read_allowance(words: [Str]) -> Allowance? {
  Allowance { first: try read_number(try words.get(3)), second: try read_number(try words.get(4)) }
}

fn read_number(word: Str) -> PullCount? {
  number = try PullCount.of(try word.to_int())
  if word == "{number}" { number } else { none }
}

// Whether these are the words for just this setup and these moves.
pub spec fn spells(words: [[u8]], chosen: Setup, moves: [Unit]) -> Bool {
  has_numbers = chosen.allowance != Allowance { first: 3, second: 3 }
  start = if has_numbers { 5 } else { 3 }
  words.size == start + moves.size
    and words[0] == chosen.papers.first.name
    and words[1] == chosen.opponent.name
    and words[2] == chosen.seat.name
    and (not has_numbers
      or words[3] == "{chosen.allowance.first}" and words[4] == "{chosen.allowance.second}")
    and every turn in 0..moves.size { words[start + turn] == ball.unit_name(moves[turn]) }
}

pub proof fn every_link_opens_its_own_game(played: Finished) {
  claim parse(write(played)) == played

  (chosen, moves) = read_words(write(played)) else return
  words_spell_one_game(write(played).parts('-'), chosen, moves, played.setup, played.game.moves)
}
