import ./trouble { Trouble }

fn puzzle_of(cargo: Str, seats: Int, troubles: [Trouble]) -> Puzzle {
  Puzzle(cargo.bytes.list(), seats, troubles)
}

fn par(puzzle: Puzzle) -> Int? { solve(puzzle, puzzle.start()).map(route => route.size) }

// At best, five go over and two come back, three times, and then the last three go over.
expect par(puzzle_of("FLOWERBASKET", 5, [:wolf])) == 7

test "troubles can force a longer way round" {
  expect par(puzzle_of("COFFEEWILLOW", 5, [])) == 7
  expect par(puzzle_of("COFFEEWILLOW", 5, [:wolf, :ice, :eel])) == 9
}

test "some cargo can't be got across" {
  // No word here has a Q.
  expect par(puzzle_of("ATATATATATAQ", 5, [])) is none

  // Only LOLL takes every copy of one of WOLF's letters, and it needs four seats.
  expect par(puzzle_of("WOLFWOLFWOLF", 3, [:wolf])) is none
  expect par(puzzle_of("WOLFWOLFWOLF", 4, [:wolf])) is not none
}

test "a finished position needs no crossings" {
  puzzle = puzzle_of("FLOWERBASKET", 5, [:wolf])
  expect solve(puzzle, Position { side: :far, here: puzzle.cargo, there: [] }) == some([])
}
