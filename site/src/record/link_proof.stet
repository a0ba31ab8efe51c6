// Lemmas about the words of a link.
part of link

proof fn words_spell_one_game(
  words: [[u8]],
  one: Setup,
  moves: [Unit],
  other: Setup,
  others: [Unit],
) {
  require spells(words, one, moves) and spells(words, other, others)
  claim one == other and moves == others

  prove every turn in 0..moves.size { moves[turn] == others[turn] } by {
    ball.names_differ(moves[turn], others[turn])
  }
}
