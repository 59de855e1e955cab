import ./rivers { Classic }

test "the search gives up on a cargo that can't be got across" {
  // No word here has a Q.
  puzzle = Puzzle("ATATATATATAQ".bytes.list(), 5, [])
  expect best_route(puzzle, puzzle.start(), 21) is none
}

test "the search takes as many crossings as it's allowed, and no more" {
  puzzle = Classic.last_crossing.puzzle()
  expect best_route(puzzle, puzzle.start(), 8) is none
  expect best_route(puzzle, puzzle.start(), 9).map(route => route.size) == 9
}
