// Lemmas about the words of a link.
part of link

proof fn three_words_split(one: [u8], two: [u8], three: [u8]) {
  require not one.has('-') and not two.has('-') and not three.has('-')
  claim (one + "-" + two + "-" + three).parts('-') == [one, two, three]

  parts_join(one, '-', two)
  parts_join(one + "-" + two, '-', three)
}

proof fn a_name_is_one_word(unit: Unit) { claim not ball.unit_name(unit).has('-') }

proof fn words_spell_one_game(
  words: [[u8]],
  one: Setup,
  moves: [Unit],
  other: Setup,
  others: [Unit],
) {
  require spells(words, one, moves) and spells(words, other, others)
  claim one == other and moves == others

  prove every turn in 0..moves.size { moves[turn] == others[turn] } by {
    ball.names_differ(moves[turn], others[turn])
  }
}
