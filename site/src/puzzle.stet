// A puzzle, and what one crossing does to the two banks. Here a letter is just a letter, so one O
// is as good as another. The game and the solver both move by these rules.
import ./spelling { can_spell, dictionary, shortest_word, without }
import ./trouble { Trouble, brewing, holds_all }

pub const letter_count = 12

pub type Cargo = List<u8> where it.size == letter_count

// The words that cross, in turn.
pub type Route = List<Text>

pub table Side | other: Side {
  near         | :far
  far          | :near
}

pub type Puzzle {
  pub readonly cargo: Cargo,
  pub readonly seats: Int,
  pub readonly troubles: List<Trouble>,
  // The player's own words, as they were saved, so a damaged save may have anything here.
  pub readonly added: List<Text>,
  // Shortest first, and then in alphabetical order.
  pub readonly words: List<Text>,
}
  // Its words are those, built in or added, that the cargo can spell and the boat can hold.
  claim every word: Text {
    @words.has(word)
      == ((dictionary().has(word) or @added.has(word))
        and shortest_word <= word.size <= @seats
        and can_spell(@cargo, word))
  }
  claim every word in @words { shortest_word <= word.size <= @seats }

pub fn Puzzle.new(cargo: Cargo, seats: Int, troubles: [Trouble], added: [Text] = []) -> Puzzle {
  claim result.cargo == cargo and result.seats == seats and result.troubles == troubles
  claim result.added == added

  usable = (dictionary() + added).filter(
    word => shortest_word <= word.size <= seats and can_spell(cargo, word)
  )
  words = Set.of(usable).keys().sorted_by(word => (word.size, word[..]))
  Puzzle { cargo, seats, troubles: troubles.list(), added: added.list(), words }
}

// Whether each of the puzzle's added words is one of these.
pub fn Puzzle.adds_only(self, words: [Text]) -> Bool {
  claim result == every word in @added { words.has(word) }

  allowed = Set.of(words)
  @added.all(word => allowed.has(word))
}

// Whether this is the other puzzle, with all of its added words and perhaps more.
pub fn Puzzle.widens(self, other: Puzzle) -> Bool {
  @cargo == other.cargo
    and @seats == other.seats
    and @troubles == other.troubles
    and other.adds_only(@added)
}

// The ferryman is on `side` with the letters in `here`, and those in `there` are unattended.
pub data Position { side: Side, here: List<u8>, there: List<u8> }
  where here.size + there.size == letter_count

pub fn Position.is_finished(self) -> Bool { @side == :far and @there.is_empty() }

// A position's letters are kept sorted, so that two ways to the same one compare equal.
pub fn Puzzle.start(self) -> Position { Position { side: :near, here: @cargo.sorted(), there: [] } }

// Returns where carrying the word across leads. That's none if the ferryman's bank can't spell it,
// or if what he'd leave behind would make trouble.
pub fn Puzzle.cross(self, from: Position, word: Str) -> Position? {
  claim never panics
  claim terminates
  claim (result is none)
    == (not can_spell(from.here, word)
      or any trouble in @troubles { holds_all(without(from.here, word), trouble) })
  claim if result is some(to) {
    to.side != from.side and every letter: u8 {
      to.there.count_of(letter) == from.here.count_of(letter) - word.bytes.count_of(letter)
        and to.here.count_of(letter) == from.there.count_of(letter) + word.bytes.count_of(letter)
    }
  }

  claim if result is some(to) {
    to.there.size == from.here.size - word.size and to.here.size == from.there.size + word.size
  }

  if not can_spell(from.here, word) { return none }
  left = without(from.here, word)
  if not brewing(@troubles, left).is_empty() { return none }
  Position { side: from.side.other, here: (from.there + word.bytes).sorted(), there: left }
}

// Where a route of words leads, or none if any of its crossings isn't allowed.
pub spec fn follow(puzzle: Puzzle, from: Position, route: [Text]) -> Position? {
  word = route.last() else return from
  if not puzzle.words.has(word) { return none }
  puzzle.cross(try follow(puzzle, from, route[..route.size - 1]), word)
}

pub spec fn wins(puzzle: Puzzle, from: Position, route: [Text]) -> Bool {
  follow(puzzle, from, route) is some(end) and end.is_finished()
}

// No route of this many crossings or fewer finishes from this position.
pub spec fn needs_over(puzzle: Puzzle, from: Position, crossings: Int) -> Bool {
  every route: Route {
    if wins(puzzle, from, route) { route.size > crossings }
  }
}

// `follow` takes a route from its end, and this takes it from its start.
pub proof fn follow_first(puzzle: Puzzle, from: Position, word: Text, rest: [Text]) {
  claim follow(puzzle, from, [word] + rest)
    == if puzzle.words.has(word) and puzzle.cross(from, word) is some(next) {
      follow(puzzle, next, rest)
    } else {
      none
    }

  if rest.size > 0 { follow_first(puzzle, from, word, rest[..rest.size - 1]) }
}

// If a route is allowed, then so are its first words.
pub proof fn follow_part(puzzle: Puzzle, from: Position, route: [Text], size: Int) {
  require 0 <= size <= route.size
  claim if follow(puzzle, from, route) is not none {
    follow(puzzle, from, route[..size]) is not none
  }

  if size < route.size { follow_part(puzzle, from, route[..route.size - 1], size) }
}

// A route that's allowed leads to the same place once words have been added.
pub proof fn follow_wider(puzzle: Puzzle, wider: Puzzle, from: Position, route: [Text]) {
  require wider.widens(puzzle)
  claim if follow(puzzle, from, route) is some(end) { follow(wider, from, route) == some(end) }

  if route.size > 0 { follow_wider(puzzle, wider, from, route[..route.size - 1]) }
}

// Each crossing changes the ferryman's side.
pub proof fn sides_alternate(puzzle: Puzzle, from: Position, route: [Text]) {
  claim if follow(puzzle, from, route) is some(end) {
    (end.side == from.side) == (route.size % 2 == 0)
  }

  if route.size > 0 { sides_alternate(puzzle, from, route[..route.size - 1]) }
}
