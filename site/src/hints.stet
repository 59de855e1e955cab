// Finds a shortest route while the player waits. The solver visits every position, which takes a
// browser more than a second, so this goes straight for the goal and skips what can't get there in
// time. hints.tests holds it to the solver's answers.
import ./puzzle { Position, Puzzle, Side }
import ./solver { Route }

const shortest_word = 2

// For each position that has been given up on, the most crossings that weren't enough.
type DeadEnds = Map<Position, Int>

// This must only be asked about a position that can be finished. Any that's reached in one of the
// rivers can be, since each crossing can be rowed back.
pub fn best_route(puzzle: Puzzle, from: Position) -> Route {
  var dead_ends = DeadEnds()
  var allowed = fewest_conceivable(puzzle, from.side, left_to_carry(from))
  loop {
    if search(puzzle, from, allowed, edit dead_ends) is some(route) { return route }
    allowed += 2
  }
}

fn search(puzzle: Puzzle, from: Position, allowed: Int, edit dead_ends: DeadEnds) -> Route? {
  if from.is_finished() { return some([]) }
  if dead_ends.get(from) is some(too_few) and too_few >= allowed { return none }

  // Long words going out and short ones coming back are both the likeliest and the most natural.
  direction = if from.side == :near { -1 } else { 1 }
  for word in (copy puzzle.words).sorted_by(word => direction * word.size) {
    left = left_to_carry(from) + direction * word.size
    if fewest_conceivable(puzzle, from.side.other, left) >= allowed { break }
    next = puzzle.cross(from, word) else continue
    if search(puzzle, next, allowed - 1, edit dead_ends) is some(rest) { return [word] + rest }
  }

  dead_ends[from] = allowed
  none
}

fn left_to_carry(position: Position) -> Int {
  if position.side == :near { position.here.size } else { position.there.size }
}

// The crossings that it would take if every load out were full, and every load back were shortest.
fn fewest_conceivable(puzzle: Puzzle, side: Side, left: Int) -> Int {
  match side {
    :far if left <= 0 => 0
    :far => 1 + fewest_conceivable(puzzle, :near, left + shortest_word)
    :near => 1 + 2 * max(left - puzzle.seats, 0).ceil_div(puzzle.seats - shortest_word)
  }
}
