import ../rules/position { Allowance }

test "a save is written and read in the words that browsers already hold" {
  setup = Setup {
    papers: :kingfisher,
    opponent: :crane,
    seat: :second,
    allowance: Allowance { first: 0, second: 2 },
  }

  save = Saved { setup, moves: [0, 29], stamp: 7 }
  text = `{"setup":{"papers":"kingfisher","opponent":"crane","seat":"second",`
    + `"pulls":{"first":0,"second":2}},"moves":[0,29],"stamp":7}`
  expect json.encode(save) == text and json.try_decode<Saved>(text) == save
}
