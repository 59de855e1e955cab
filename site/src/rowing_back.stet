// A proof that the ferryman is never stranded, since he can row each word back to where it was.
import ./game { Game }
import ./puzzle { Position, Puzzle, follow, follow_first, wins }
import ./trouble { Trouble, holds_all, needs_a_letter }

// If a puzzle can be won, then so can any game of it, by going back to the start first.
pub proof fn never_stranded(game: Game, from_start: [Text]) {
  require wins(game.puzzle, game.puzzle.start(), from_start)
  claim wins(game.puzzle, game.position, retraced(game.route, from_start))

  retracing_wins(game.puzzle, game.route, from_start)
}

// A route's words from last to first, and then those in `rest`.
pub spec fn retraced(route: [Text], rest: [Text]) -> [Text] {
  claim result.size == route.size + rest.size

  word = route.last() else return rest
  [word] + retraced(route[..route.size - 1], rest)
}

proof fn retracing_wins(puzzle: Puzzle, route: [Text], from_start: [Text]) {
  require wins(puzzle, puzzle.start(), from_start)
  claim if follow(puzzle, puzzle.start(), route) is some(end) {
    wins(puzzle, end, retraced(route, from_start))
  }

  if route.last() is some(word) and follow(puzzle, puzzle.start(), route) is some(end) {
    earlier = route[..route.size - 1]
    retracing_wins(puzzle, earlier, from_start)
    left_safe(puzzle, earlier)
    follow_first(puzzle, end, word, retraced(earlier, from_start))
    if follow(puzzle, puzzle.start(), earlier) is some(before) {
      rows_back(puzzle, before, word, end)
      if puzzle.cross(end, word) is some(back) {
        follow_alike(puzzle, before, back, retraced(earlier, from_start))
      }
    }
  }
}

// The two positions differ only in the order of their letters.
spec fn are_alike(a: Position, b: Position) -> Bool {
  a.side == b.side and a.there.size == b.there.size and every letter: u8 {
    a.here.count_of(letter) == b.here.count_of(letter)
      and a.there.count_of(letter) == b.there.count_of(letter)
  }
}

spec fn is_safe(puzzle: Puzzle, position: Position) -> Bool {
  every trouble in puzzle.troubles { not holds_all(position.there, trouble) }
}

proof fn left_safe(puzzle: Puzzle, route: [Text]) {
  claim if follow(puzzle, puzzle.start(), route) is some(end) { is_safe(puzzle, end) }

  // At the start, the far bank is empty.
  prove every trouble: Trouble { not holds_all([], trouble) } by { needs_a_letter(trouble) }
}

// Taking a word back leaves the bank as it was before, when it was safe.
proof fn rows_back(puzzle: Puzzle, from: Position, word: Str, to: Position) {
  require is_safe(puzzle, from), puzzle.cross(from, word) == some(to)
  claim puzzle.cross(to, word) is some(back) and are_alike(from, back)
}

proof fn cross_alike(puzzle: Puzzle, a: Position, b: Position, word: Str) {
  require are_alike(a, b)
  claim if puzzle.cross(a, word) is some(next) {
    puzzle.cross(b, word) is some(other) and are_alike(next, other)
  }
}

proof fn follow_alike(puzzle: Puzzle, a: Position, b: Position, route: [Text]) {
  require are_alike(a, b)
  claim if follow(puzzle, a, route) is some(end) {
    follow(puzzle, b, route) is some(other) and are_alike(end, other)
  }

  if route.last() is some(word) {
    earlier = route[..route.size - 1]
    follow_alike(puzzle, a, b, earlier)
    if follow(puzzle, a, earlier) is some(from) and follow(puzzle, b, earlier) is some(other) {
      cross_alike(puzzle, from, other, word)
    }
  }
}
