// A puzzle in play: where each tile is, and the words that have crossed so far.
import ./puzzle { Position, Puzzle, Side, follow, follow_part, follow_wider, letter_count, wins }
import ./solver { solve }
import ./spelling { can_spell }
import ./trouble { Trouble, brewing, holds_all, needs_a_letter }

// A tile is known by its place in the cargo, which tells one O from another.
pub type Tile = Int where 0 <= it < letter_count

pub type Outcome = landed | not_a_word | trouble(List<Trouble>)

pub type Game {
  pub readonly puzzle: Puzzle,
  // The tiles on the ferryman's bank, in his boat, and on the bank that's unattended.
  pub readonly here: List<Tile>,
  pub readonly boat: List<Tile>,
  pub readonly there: List<Tile>,
  pub readonly route: List<Text>,
  // The same state as the solver sees it, with the boat's letters counted on the ferryman's bank.
  pub readonly position: Position,
}
  // Every tile is on one bank or in the boat, and in only one of those places.
  claim every tile: Tile {
    @here.count_of(tile) + @boat.count_of(tile) + @there.count_of(tile) == 1
  }
  // No game ever goes on with trouble left unattended.
  claim every trouble in @puzzle.troubles { not holds_all(letters_of(@puzzle, @there), trouble) }
  // The tiles got where they are by a route of listed words that the rules allow.
  claim follow(@puzzle, @puzzle.start(), @route) == some(@position)
  claim every letter: u8 {
    @position.there.count_of(letter) == letters_of(@puzzle, @there).count_of(letter)
  }
  claim every letter: u8 {
    @position.here.count_of(letter)
      == letters_of(@puzzle, @here).count_of(letter) + letters_of(@puzzle, @boat).count_of(letter)
  }
  // Nothing is loaded or rowed after a win.
  claim if @position.is_finished() { @boat.is_empty() }
  claim every size in 0..@route.size { not wins(@puzzle, @puzzle.start(), @route[..size]) }
  // The rules don't change in the middle of a game, unless it's to take more words.
  claim every method except [widen] { @puzzle == (old self).puzzle }

pub fn letters_of(puzzle: Puzzle, tiles: [Tile]) -> List<u8> {
  claim result.size == tiles.size
  claim every i, tile in tiles { result[i] == puzzle.cargo[tile] }

  tiles.map(tile => puzzle.cargo[tile])
}

pub fn Game.new(puzzle: Puzzle) -> Game {
  claim result.puzzle == puzzle and result.side() == :near
  claim result.boat.is_empty() and result.there.is_empty() and result.route.is_empty()

  prove every trouble: Trouble { not holds_all([], trouble) } by { needs_a_letter(trouble) }
  here: List<Tile> = [0, 1, 2, 3, 4, 5, 6, 7, 8, 9, 10, 11]
  Game { puzzle, here, boat: [], there: [], route: [], position: puzzle.start() }
}

// Plays on with more words, from just where things stand.
pub fn Game.widen(edit self, puzzle: Puzzle) {
  require puzzle.widens(@puzzle)
  claim @puzzle == puzzle and @route == old @route and @position == old @position
  claim @here == old @here and @boat == old @boat and @there == old @there

  // The route, and each first part of it, leads where it did.
  proof follow_wider(@puzzle, puzzle, @puzzle.start(), @route)
  prove every size in 0..@route.size { not wins(puzzle, puzzle.start(), @route[..size]) } by {
    follow_part(@puzzle, @puzzle.start(), @route, size)
    follow_wider(@puzzle, puzzle, @puzzle.start(), @route[..size])
  }

  @puzzle = puzzle
}

pub fn Game.side(self) -> Side { @position.side }

pub fn Game.is_won(self) -> Bool {
  claim result == (@side() == :far and @there.is_empty())

  prove if @there.size > 0 {
    letters_of(@puzzle, @there).count_of(@puzzle.cargo[@there[0]]) > 0
  }

  prove if @position.there.size > 0 { @position.there.count_of(@position.there[0]) > 0 }
  @position.is_finished()
}

// Returns the listed word that the boat's tiles spell, in the order that they sit.
pub fn Game.word(self) -> Text? {
  aboard = letters_of(@puzzle, @boat)
  @puzzle.words.first_where(word => word.bytes == aboard)
}

// Moves a tile from the ferryman's bank to the next seat. Returns false if it can't go.
pub fn Game.load(edit self, tile: Tile) -> Bool {
  claim result == old (@here.has(tile) and @boat.size < @puzzle.seats and not @is_won())
  claim if result { @boat == old @boat + [tile] } else { identical(self, old self) }
  claim @there == old @there and @route == old @route

  if @is_won() or @boat.size >= @puzzle.seats { return false }
  at = @here.find(tile) else return false
  @boat.push(@here.remove(at))
  true
}

// Puts a tile back on the ferryman's bank, if it's in the boat.
pub fn Game.unload(edit self, tile: Tile) {
  claim not @boat.has(tile)
  claim @there == old @there and @route == old @route

  at = @boat.find(tile) else return
  @here.push(@boat.remove(at))
}

pub fn Game.unload_all(edit self) {
  claim @boat.is_empty() and @there == old @there and @route == old @route

  @here = @here + @boat
  @boat = []
}

// Empties the boat, and loads this word. Returns false if only part of it could be loaded.
pub fn Game.load_word(edit self, word: Str) -> Bool {
  claim if result { letters_of(@puzzle, @boat) == word.bytes }
  claim if old (can_spell(@position.here, word) and word.size <= @puzzle.seats and not @is_won()) {
    result
  }

  claim @there == old @there and @route == old @route and @position == old @position

  @unload_all()
  for at, letter in word.bytes {
    invariant letters_of(@puzzle, @boat) == word.bytes[..at]
    invariant @puzzle == old @puzzle and @there == old @there and @route == old @route

    tile = @tile_with(letter) else return false
    if not @load(tile) { return false }
  }

  true
}

// Returns the first tile on the ferryman's bank that has this letter.
pub fn Game.tile_with(self, letter: u8) -> Tile? {
  claim (result is none) == not letters_of(@puzzle, @here).has(letter)
  claim if result is some(tile) { @here.has(tile) and @puzzle.cargo[tile] == letter }

  @here.filter(tile => @puzzle.cargo[tile] == letter).min()
}

// Returns the words that the ferryman could load where he is, whether or not they're safe.
pub fn Game.choices(self) -> List<Text> {
  claim every word: Text {
    result.has(word)
      == (@puzzle.words.has(word) and every letter: u8 {
        word.bytes.count_of(letter)
          <= letters_of(@puzzle, @here).count_of(letter)
            + letters_of(@puzzle, @boat).count_of(letter)
      })
  }

  @puzzle.words.filter(word => can_spell(@position.here, word))
}

// Rows the boat across, unless that isn't allowed, in which case nothing changes.
pub fn Game.row(edit self) -> Outcome {
  spec before = old self
  spec is_word = any word in before.puzzle.words {
    word.bytes == letters_of(before.puzzle, before.boat)
  }

  spec left = letters_of(before.puzzle, before.here)
  claim (result == :not_a_word) == not is_word
  claim (result is :trouble(_))
    == (is_word and any trouble in before.puzzle.troubles { holds_all(left, trouble) })
  claim if result is :trouble(troubles) {
    every trouble: Trouble {
      troubles.has(trouble) == (before.puzzle.troubles.has(trouble) and holds_all(left, trouble))
    }
  }

  claim every word in before.puzzle.words {
    if word.bytes == letters_of(before.puzzle, before.boat) {
      (result == :landed) == (before.puzzle.cross(before.position, word) is not none)
    }
  }

  claim if result == :landed {
    @side() != before.side()
      and @here == before.there + before.boat
      and @there == before.here
      and @route.size == before.route.size + 1
      and @route[..before.route.size] == before.route
      and @route[before.route.size].bytes == letters_of(before.puzzle, before.boat)
  } else {
    identical(self, before)
  }

  word = @word() else return :not_a_word
  position = @puzzle.cross(@position, word)
    else return :trouble(brewing(@puzzle.troubles, letters_of(@puzzle, @here)))
  (@here, @there) = (@there + @boat, copy @here)
  @boat = []
  @route.push(word)
  @position = position
  :landed
}

// Nobody can win in fewer crossings than the solver needs.
pub proof fn par_is_unbeatable(game: Game) {
  claim if game.is_won() {
    solve(game.puzzle, game.puzzle.start()) is some(best) and best.size <= game.route.size
  }
}
