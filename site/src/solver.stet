// Finds the fewest crossings that finish a puzzle, by a breadth-first search.
import ./puzzle { Position, Puzzle, Route, follow, wins }

// The positions that were first reached at one depth of the search, each with a route to it.
type Frontier = Map<Position, Route>

// Returns a shortest way to get everything across from this position, or none if there's no way.
pub fn solve(puzzle: Puzzle, from: Position) -> Route? {
  claim if result is some(route) { wins(puzzle, from, route) }
  claim every other: Route {
    if wins(puzzle, from, other) { result is some(route) and route.size <= other.size }
  }

  var seen = Set<Position>(), frontier = Frontier()
  seen.add(from)
  frontier[from] = []
  spec var depth = 0
  while not frontier.is_empty() {
    invariant depth >= 0 and seen.has(from)
    invariant are_routes(puzzle, from, frontier, depth)
    invariant every position in seen {
      frontier.has(position) or (not position.is_finished() and leads_into(puzzle, position, seen))
    }

    invariant every route: Route {
      if route.size <= depth and follow(puzzle, from, route) is some(end) { seen.has(end) }
    }

    // Nothing shallower finished, so the first route that does is a shortest one.
    invariant every route: Route {
      if wins(puzzle, from, route) { route.size >= depth }
    }

    for position, route in frontier {
      if position.is_finished() { return route }
    }

    spec before = seen
    frontier = spread(puzzle, frontier, edit seen)
    prove every position in before { leads_into(puzzle, position, seen) }

    spec depth += 1
  }

  prove every route: Route {
    if follow(puzzle, from, route) is some(end) { seen.has(end) }
  } by {
    stays_within(puzzle, from, route, seen)
  }

  none
}

// Returns the positions that are one crossing past the frontier and haven't been seen until now.
fn spread(puzzle: Puzzle, frontier: Frontier, edit seen: Set<Position>) -> Frontier {
  claim every position: Position {
    seen.has(position) == ((old seen).has(position) or result.has(position))
  }

  claim every position, _ in frontier { leads_into(puzzle, position, seen) }
  claim every next, longer in result { extends(puzzle, frontier, next, longer) }

  var beyond = Frontier()
  for position, route in frontier {
    for at, word in puzzle.words {
      invariant every i in 0..at {
        if puzzle.cross(position, puzzle.words[i]) is some(next) { seen.has(next) }
      }

      next = puzzle.cross(position, word) else continue
      if seen.has(next) { continue }
      seen.add(next)
      beyond[next] = route + [word]
    }
  }

  beyond
}

// `longer` is a route of the frontier's with one more word, which leads to `next`.
spec fn extends(puzzle: Puzzle, frontier: Frontier, next: Position, longer: [Text]) -> Bool {
  any position, route in frontier {
    any word in puzzle.words {
      longer == route + [word] and puzzle.cross(position, word) == some(next)
    }
  }
}

spec fn are_routes(puzzle: Puzzle, from: Position, frontier: Frontier, depth: Int) -> Bool {
  every position, route in frontier {
    route.size == depth and follow(puzzle, from, route) == some(position)
  }
}

// Every crossing from this position ends at one that has been seen.
spec fn leads_into(puzzle: Puzzle, position: Position, seen: Set<Position>) -> Bool {
  every word in puzzle.words {
    if puzzle.cross(position, word) is some(next) { seen.has(next) }
  }
}

// If no crossing leads out of a set of positions, then no route does.
proof fn stays_within(puzzle: Puzzle, from: Position, route: [Text], seen: Set<Position>) {
  require seen.has(from), every position in seen { leads_into(puzzle, position, seen) }
  claim if follow(puzzle, from, route) is some(end) { seen.has(end) }

  if route.size > 0 { stays_within(puzzle, from, route[..route.size - 1], seen) }
}
