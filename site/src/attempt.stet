// A game, with the river whose par and best score it's judged by.
import ./game { Game, Outcome, Tile }
import ./rivers { River }

pub type Attempt { pub readonly river: River, pub readonly game: Game }
  // The game is always its own river's puzzle.
  claim @river.describes(@game.puzzle) and @game.puzzle == @river.puzzle()
  claim every method { @river == (old self).river }

pub fn Attempt.new(river: River) -> Attempt {
  claim result.river == river and result.game.route.is_empty() and result.game.boat.is_empty()

  Attempt { river, game: Game(river.puzzle()) }
}

pub fn Attempt.load(edit self, tile: Tile) -> Bool { @game.load(tile) }

pub fn Attempt.load_word(edit self, word: Str) -> Bool { @game.load_word(word) }

pub fn Attempt.unload(edit self, tile: Tile) { @game.unload(tile) }

pub fn Attempt.unload_all(edit self) { @game.unload_all() }

pub fn Attempt.row(edit self) -> Outcome { @game.row() }
