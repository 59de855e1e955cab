import ./hints { way_on }

fn basket(seats: Int) -> Puzzle {
  Puzzle("FLOWERBASKET".bytes.list(), seats, [:wolf], ["KOLA"])
}

test "a new word is read in either case, without the spaces at its ends" {
  expect read(basket(5), each("RE", " re ", "rE  ")) == "RE"
  expect read(basket(5), "ee") == "EE" and read(basket(5), "wkrft") == "WKRFT"
}

test "each rule has its own objection" {
  puzzle = basket(5)
  expect read(puzzle, each("", "   ", "R", " r ")) fails Objection.too_short
  expect read(puzzle, "FLOWER") fails Objection.too_long(5)
  expect read(basket(4), "WKRFT") fails Objection.too_long(4)
  expect read(puzzle, "R-E") fails Objection.not_a_letter('-')
  expect read(puzzle, "R E") fails Objection.not_a_letter(' ')
  expect read(puzzle, "ré") fails Objection.not_a_letter('é')
  expect read(puzzle, "za") fails Objection.unspellable("ZA")
  expect read(puzzle, "RR") fails Objection.unspellable("RR")
  expect read(puzzle, "EEE") fails Objection.unspellable("EEE")
  expect read(puzzle, "flows") fails Objection.taken("FLOWS")
  expect read(puzzle, "Kola") fails Objection.taken("KOLA")
}

test "a word that breaks several rules gets the objection of the first" {
  expect read(basket(5), "-") fails Objection.not_a_letter('-')
  expect read(basket(5), "Z") fails Objection.too_short
  expect read(basket(5), "ZZZZZZ") fails Objection.too_long(5)
}

expect Objection.not_a_letter(' ').reason() == "A space isn’t a letter from A to Z."

test "whatever is typed is either refused with a reason, or then taken by the boat" (typed: Text) {
  word = read(basket(5), typed) catch objection {
    expect not objection.reason().is_empty()
    return
  }

  expect Puzzle(basket(5).cargo, 5, [:wolf], [word]).words.has(word)
}

test "par's objection comes last, and a word that only shortens the way from here is taken" {
  var attempt = Attempt(:honey_mouth)
  expect accept(edit attempt, "el") fails Objection.shortens_par("EL")
  expect accept(edit attempt, "ELZ") fails Objection.unspellable("ELZ")
  attempt.widen(["EL"])
  expect accept(edit attempt, "el") fails Objection.taken("EL")

  attempt = Attempt(:candle_brook)
  expect attempt.load_word("FRET") and attempt.row() == :landed and way_on(attempt)?.size == 10
  expect accept(edit attempt, "RE") == "RE" and way_on(attempt)?.size == 8 and attempt.par == 9
}
