// Works out the par of a river that wasn't solved in advance.
import ./puzzle { Puzzle, Route, follow, letter_count, needs_over, wins }
import ./quick_search { best_route, fewest_conceivable }
import ./solver { solve }
import ./spelling { shortest_word }

// The puzzle can be won in this many crossings, and in no fewer.
pub spec fn is_par(puzzle: Puzzle, crossings: Int) -> Bool {
  needs_over(puzzle, puzzle.start(), crossings - 1)
    and not needs_over(puzzle, puzzle.start(), crossings)
}

pub spec fn is_impassable(puzzle: Puzzle) -> Bool {
  every route: Route { not wins(puzzle, puzzle.start(), route) }
}

// Returns the fewest crossings possible, or none if the puzzle can't be won.
pub fn par_of(puzzle: Puzzle) -> Int? {
  proved require puzzle.seats > shortest_word
  claim if result is some(par) { is_par(puzzle, par) } else { is_impassable(puzzle) }

  // One stray Q among good letters would have both searches try everything.
  for letter in puzzle.cargo {
    if puzzle.words.any(word => word.bytes.has(letter)) { continue }
    prove every route: Route { not wins(puzzle, puzzle.start(), route) } by {
      stays_behind(puzzle, letter, route)
    }

    return none
  }

  // The solver is slowest where there are most words. Those are the puzzles that can be won with
  // hardly a seat to spare, and the quick search finds such a route at once.
  ideal = fewest_conceivable(puzzle, :near, letter_count)
  if best_route(puzzle, puzzle.start(), ideal) is some(route) { return route.size }
  solve(puzzle, puzzle.start()).map(route => route.size)
}

// A letter that's in no word never leaves the near bank.
proof fn stays_behind(puzzle: Puzzle, letter: u8, route: [Text]) {
  require puzzle.cargo.has(letter), every word in puzzle.words { not word.bytes.has(letter) }
  claim if follow(puzzle, puzzle.start(), route) is some(end) {
    (if end.side == :near { end.here } else { end.there }).count_of(letter) > 0
  }

  if route.size > 0 { stays_behind(puzzle, letter, route[..route.size - 1]) }
}
