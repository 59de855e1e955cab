// A game, with its river and the par that it's judged by.
import ./game { Game, Outcome, Tile }
import ./par { is_impassable, is_par, par_of }
import ./puzzle { follow_wider, needs_over, wins }
import ./quick_search { best_route }
import ./rivers { Classic, River }

pub type Attempt { pub readonly river: River, pub readonly par: Int, pub readonly game: Game }
  // The game is always its own river's puzzle.
  claim @river.describes(@game.puzzle) and @game.puzzle == @river.puzzle(@game.puzzle.added)
  // A river of the player's own can be crossed, and its par is the fewest crossings possible.
  claim if @river is :own(_) { is_par(@game.puzzle, @par) }
  // One of the twelve has its written par, and if that's true, then so is its par with added words.
  claim if @river is :classic(classic) and @game.puzzle.added.is_empty() { @par == classic.par }
  claim if @river is :classic(classic) and is_par(classic.puzzle(), classic.par) {
    is_par(@game.puzzle, @par)
  }
  claim every method { @river == (old self).river }
  // Only words that are saved already can change par.
  claim every method except [widen] { @par == (old self).par }

pub fn Attempt.new(classic: Classic) -> Attempt {
  claim result.river == :classic(classic) and result.game.puzzle.added.is_empty()
  claim result.game.route.is_empty() and result.game.boat.is_empty()

  Attempt { river: :classic(classic), par: classic.par, game: Game(classic.puzzle()) }
}

// An own river is solved each time, since the word list may have changed, or its save been edited.
// Returns none if it can't be crossed.
pub fn Attempt.open(river: River, added: [Text]) -> Attempt? {
  claim if result is some(attempt) {
    attempt.river == river and attempt.game.puzzle.added == added
  } else {
    river is :own(_) and is_impassable(river.puzzle(added))
  }

  if river is :classic(classic) {
    var attempt = Attempt(classic)
    attempt.widen(added)
    return attempt
  }

  puzzle = river.puzzle(added)
  Attempt { river, par: try par_of(puzzle), game: Game(puzzle) }
}

// Takes these as the river's added words, which have to include those that it has. Par counts them
// all, and an earlier version may have saved some that lower it.
pub fn Attempt.widen(edit self, added: [Text]) {
  require @game.puzzle.adds_only(added)
  claim @game.puzzle.added == added

  // It isn't a move, and it can't put a best under par.
  claim @game.route == old @game.route and @game.boat == old @game.boat
  claim @game.here == old @game.here and @game.there == old @game.there
  claim @par <= old @par
  claim if added != old @game.puzzle.added {
    (@par == old @par) == needs_over(@game.puzzle, @game.puzzle.start(), old @par - 1)
  }

  if added == @game.puzzle.added { return }

  // So there's at least one added word, and the par needn't be the written one.
  prove if @game.puzzle.added.size > 0 { added.has(@game.puzzle.added[0]) }
  puzzle = @river.puzzle(added)

  // Any way to win is still one, so the old par can still be made.
  prove every route: List<Text> {
    if wins(@game.puzzle, @game.puzzle.start(), route) { wins(puzzle, puzzle.start(), route) }
  } by {
    follow_wider(@game.puzzle, puzzle, puzzle.start(), route)
  }

  @game.widen(puzzle)
  if best_route(puzzle, puzzle.start(), @par - 1) is some(shorter) { @par = shorter.size }
}

// Takes one more word, unless the river could then be crossed in under par.
pub fn Attempt.widen_unless_shorter(edit self, word: Text) -> Bool {
  spec before = old self
  spec wider = before.river.puzzle(before.game.puzzle.added + [word])
  claim result == needs_over(wider, wider.start(), before.par - 1)
  claim if result { @game.puzzle == wider } else { identical(self, before) }
  claim @game.route == before.game.route and @game.boat == before.game.boat
  claim @game.here == before.game.here and @game.there == before.game.there

  var widened = copy self
  widened.widen(@game.puzzle.added + [word])
  if widened.par < @par { return false }
  self = widened
  true
}

// Goes back to an earlier game on this river, but keeps the words that were added since.
pub fn Attempt.go_back_to(edit self, take earlier: Game) {
  claim @game.puzzle == old @game.puzzle and @par == old @par and @game.route == (old earlier).route

  earlier.widen(@game.puzzle)
  @game = earlier
}

pub fn Attempt.afresh(self) -> Attempt {
  claim result.river == @river and result.par == @par and result.game.puzzle == @game.puzzle
  claim result.game.route.is_empty() and result.game.boat.is_empty()

  Attempt { river: @river, par: @par, game: Game(@game.puzzle) }
}

pub fn Attempt.load(edit self, tile: Tile) -> Bool { @game.load(tile) }

pub fn Attempt.load_word(edit self, word: Str) -> Bool { @game.load_word(word) }

pub fn Attempt.unload(edit self, tile: Tile) { @game.unload(tile) }

pub fn Attempt.unload_all(edit self) { @game.unload_all() }

pub fn Attempt.row(edit self) -> Outcome { @game.row() }
