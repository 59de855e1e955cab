// Finds a shortest route while the player waits, for a hint, a par or an added word. The solver
// visits every position, which takes a browser more than a second, so this goes straight for the
// goal and skips what can't get there in the crossings allowed.
import ./puzzle { Position, Puzzle, Route, Side, follow_first, needs_over, sides_alternate, wins }
import ./spelling { shortest_word }

// For each position that has been given up on, the most crossings that weren't enough.
type DeadEnds = Map<Position, Int>

// Returns a shortest way to finish from this position, or none if that takes more than `most`.
pub fn best_route(puzzle: Puzzle, from: Position, most: Int) -> Route? {
  proved require puzzle.seats > shortest_word
  claim if result is some(route) {
    wins(puzzle, from, route) and route.size <= most and needs_over(puzzle, from, route.size - 1)
  } else {
    needs_over(puzzle, from, most)
  }

  claim terminates

  var dead_ends = DeadEnds()
  var allowed = fewest_conceivable(puzzle, from.side, left_to_carry(from))
  proof none_is_shorter(puzzle, from)
  while allowed <= most {
    invariant allowed >= 0 and (allowed % 2 == 0) == (from.side == :far)
    invariant needs_over(puzzle, from, allowed - 1) and are_dead(puzzle, dead_ends)

    if search(puzzle, from, allowed, edit dead_ends) is some(route) { return route }

    // One more crossing would end on the near bank.
    prove every route: Route {
      if wins(puzzle, from, route) { route.size != allowed + 1 }
    } by {
      sides_alternate(puzzle, from, route)
    }

    allowed += 2
  }

  none
}

fn search(puzzle: Puzzle, from: Position, allowed: Int, edit dead_ends: DeadEnds) -> Route? {
  proved require puzzle.seats > shortest_word and allowed >= 0 and are_dead(puzzle, dead_ends)
  claim are_dead(puzzle, dead_ends)
  claim if result is some(route) {
    wins(puzzle, from, route) and route.size <= allowed
  } else {
    needs_over(puzzle, from, allowed)
  }

  decreases allowed

  if from.is_finished() { return some([]) }
  if dead_ends.get(from) is some(too_few) and too_few >= allowed { return none }

  // Long words going out and short ones coming back are both the likeliest and the most natural.
  direction = if from.side == :near { -1 } else { 1 }
  words = (copy puzzle.words).sorted_by(word => direction * word.size)
  for at, word in words {
    invariant are_dead(puzzle, dead_ends)
    invariant every i in 0..at { is_no_use(puzzle, from, words[i], allowed) }

    left = left_to_carry(from) + direction * word.size
    if fewest_conceivable(puzzle, from.side.other, left) >= allowed {
      prove every i in at..words.size { is_no_use(puzzle, from, words[i], allowed) } by {
        too_little_is_carried(puzzle, from, words[i], left, allowed)
      }

      break
    }

    next = puzzle.cross(from, word) else continue
    if search(puzzle, next, allowed - 1, edit dead_ends) is some(rest) {
      proof follow_first(puzzle, from, word, rest)
      return [word] + rest
    }
  }

  proof no_first_word(puzzle, from, allowed)
  dead_ends[from] = allowed
  none
}

fn left_to_carry(position: Position) -> Int {
  if position.side == :near { position.here.size } else { position.there.size }
}

// The crossings that it would take if every load out were full, and every load back were shortest.
pub fn fewest_conceivable(puzzle: Puzzle, side: Side, left: Int) -> Int {
  proved require puzzle.seats > shortest_word
  claim result == lower_bound(puzzle, side, left)
  decreases Int(side)

  match side {
    :far if left <= 0 => 0
    :far => 1 + fewest_conceivable(puzzle, :near, left + shortest_word)
    :near => 1 + 2 * max(left - puzzle.seats, 0).ceil_div(puzzle.seats - shortest_word)
  }
}

spec fn are_dead(puzzle: Puzzle, dead_ends: DeadEnds) -> Bool {
  every position, too_few in dead_ends { needs_over(puzzle, position, too_few) }
}

// No route that starts with this word finishes in the crossings allowed.
spec fn is_no_use(puzzle: Puzzle, from: Position, word: Str, allowed: Int) -> Bool {
  if puzzle.cross(from, word) is some(next) { needs_over(puzzle, next, allowed - 1) }
}

// A round trip gets at most `gain` letters across, so it takes this many to move `letters`.
spec fn round_trips(letters: Int, gain: Int) -> Int {
  if letters <= 0 or gain <= 0 { 0 } else { letters.ceil_div(gain) }
}

spec fn lower_bound(puzzle: Puzzle, side: Side, left: Int) -> Int {
  gain = puzzle.seats - shortest_word
  if side == :far {
    2 * round_trips(left, gain)
  } else {
    1 + 2 * round_trips(left - puzzle.seats, gain)
  }
}

// No route beats the bound, since a word fits the seats and has at least two letters.
proof fn bound_holds(puzzle: Puzzle, from: Position, route: [Text]) {
  require puzzle.seats > shortest_word, wins(puzzle, from, route)
  claim route.size >= lower_bound(puzzle, from.side, left_to_carry(from))

  if route.size > 0 {
    follow_first(puzzle, from, route[0], route[1..])
    prove [route[0]] + route[1..] == route
    if puzzle.cross(from, route[0]) is some(next) { bound_holds(puzzle, next, route[1..]) }
  }
}

proof fn none_is_shorter(puzzle: Puzzle, from: Position) {
  require puzzle.seats > shortest_word
  claim needs_over(puzzle, from, lower_bound(puzzle, from.side, left_to_carry(from)) - 1)

  prove every route: Route {
    if wins(puzzle, from, route) {
      route.size >= lower_bound(puzzle, from.side, left_to_carry(from))
    }
  } by {
    bound_holds(puzzle, from, route)
  }
}

// If leaving `left` letters on the near bank is too slow, then so is leaving more.
proof fn too_little_is_carried(puzzle: Puzzle, from: Position, word: Str, left: Int, allowed: Int) {
  require puzzle.seats > shortest_word, lower_bound(puzzle, from.side.other, left) >= allowed
  require left <= left_to_carry(from) + (if from.side == :near { -word.size } else { word.size })
  claim is_no_use(puzzle, from, word, allowed)

  if puzzle.cross(from, word) is some(next) { none_is_shorter(puzzle, next) }
}

// An unfinished position needs a first word, so if none is of use, it's a dead end.
proof fn no_first_word(puzzle: Puzzle, from: Position, allowed: Int) {
  require not from.is_finished(),
    every word in puzzle.words { is_no_use(puzzle, from, word, allowed) }
  claim needs_over(puzzle, from, allowed)

  prove every route: Route {
    if wins(puzzle, from, route) { route.size > allowed }
  } by {
    follow_first(puzzle, from, route[0], route[1..])
  }
}
