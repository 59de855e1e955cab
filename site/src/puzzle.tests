fn basket(seats: Int) -> Puzzle { Puzzle("FLOWERBASKET".bytes.list(), seats, [:wolf]) }

test "a puzzle's words are those that its letters spell and its boat holds" {
  expect basket(5).words.has("FLAKE") and basket(5).words.has("BEE")
  expect not basket(5).words.has("BOOK") and not basket(5).words.has("FLOWER")
  expect basket(4).words.has("FLAK") and not basket(4).words.has("FLAKE")
}

test "added words stand among the others once each, unless the boat couldn't carry them" {
  added: List<Text> = ["RE", "KOLA", "RE", "FLOWS", "", "R", "RR", "ZA", "re", "FLOWER"]
  puzzle = Puzzle("FLOWERBASKET".bytes.list(), 5, [:wolf], added)
  expect puzzle.words.filter(word => word != "RE" and word != "KOLA") == basket(5).words
  expect puzzle.words.size == basket(5).words.size + 2
  expect puzzle.words.join(" ").contains("OR OW RE SO")
}

test "a crossing takes the word's letters to the other bank, with the ferryman" {
  puzzle = basket(5)
  expect puzzle.cross(puzzle.start(), "FLAKE")
    == Position { side: :far, here: "AEFKL".bytes.list(), there: "BEORSTW".bytes.list() }
}

test "a crossing can't leave trouble behind, or take letters that aren't there" {
  puzzle = basket(5)
  expect puzzle.cross(puzzle.start(), "BAKER") is none
  expect puzzle.cross(puzzle.start(), "FOOL") is none
}

test "WOLF may ride in the boat, but can't then be left on the far bank" {
  puzzle = basket(5)
  over = puzzle.cross(puzzle.start(), "FLOWS") else panic("FLOWS is safe")
  expect puzzle.cross(over, "SO") is not none
  crowded = Position { side: :far, here: "AFLOSW".bytes.list(), there: "BEEKRT".bytes.list() }
  expect puzzle.cross(crowded, "AS") is none
}
