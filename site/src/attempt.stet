// A game, with its river and the par that it's judged by.
import ./game { Game, Outcome, Tile }
import ./par { is_impassable, is_par, par_of }
import ./plan { Plan }
import ./puzzle { Puzzle }
import ./rivers { Classic, River }

pub type Attempt { pub readonly river: River, pub readonly par: Int, pub readonly game: Game }
  // The game is always its own river's puzzle.
  claim @river.describes(@game.puzzle) and @game.puzzle == @river.puzzle()
  // A river of the player's own can be crossed, and its par is the fewest crossings possible.
  claim if @river is :own(_) { is_par(@game.puzzle, @par) }
  claim if @river is :classic(classic) { @par == classic.par }
  claim every method { @river == (old self).river }

pub fn Attempt.new(classic: Classic) -> Attempt {
  claim result.river == :classic(classic)
  claim result.game.route.is_empty() and result.game.boat.is_empty()

  Attempt { river: :classic(classic), par: classic.par, game: Game(classic.puzzle()) }
}

// Solves a plan, unless it's one of the twelve. Returns none if it can't be crossed.
pub fn Attempt.launch(plan: Plan) -> Attempt? {
  claim if result is none { is_impassable(Puzzle(plan.cargo, plan.seats, plan.troubles)) }
  claim if result is some(attempt) {
    match attempt.river {
      :classic(classic) => Classic.matching(plan) == classic
      :own(own) => own == plan and Classic.matching(plan) is none
    }
  }

  if Classic.matching(plan) is some(classic) { return Attempt(classic) }
  puzzle = Puzzle(plan.cargo, plan.seats, plan.troubles)
  Attempt { river: :own(plan), par: try par_of(puzzle), game: Game(puzzle) }
}

// An own river is solved again, since the word list may have changed, or its save been edited.
pub fn Attempt.open(river: River) -> Attempt? {
  match river {
    :classic(classic) => Attempt(classic)
    :own(plan) => Attempt.launch(plan)
  }
}

pub fn Attempt.afresh(self) -> Attempt {
  claim result.river == @river and result.par == @par
  claim result.game.route.is_empty() and result.game.boat.is_empty()

  Attempt { river: @river, par: @par, game: Game(@game.puzzle) }
}

pub fn Attempt.load(edit self, tile: Tile) -> Bool { @game.load(tile) }

pub fn Attempt.load_word(edit self, word: Str) -> Bool { @game.load_word(word) }

pub fn Attempt.unload(edit self, tile: Tile) { @game.unload(tile) }

pub fn Attempt.unload_all(edit self) { @game.unload_all() }

pub fn Attempt.row(edit self) -> Outcome { @game.row() }
