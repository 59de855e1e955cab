// What's saved of one river.
import json { Json }
import ./attempt { Attempt }
import ./plan { Entries, Plan }
import ./rivers { Classic, River }

// One of the player's own rivers. It's checked as it's used, so a damaged one spoils no other.
pub data Kept {
  entries: Entries = Entries {},
  last_par: Int = 0,
  // A newer river's is higher. Those from before there were numbers are in order already.
  number: Int = 0,
}

pub Kept is Json

// The words that the player has added to a river, and its last par with them.
pub data Added { words: List<Text> = [], last_par: Int = 0 }
pub Added is Json

// All that's saved under one river's name.
pub data RiverSave {
  route: List<Text> = [],
  best: Int? = none,
  own: Kept? = none,
  added: Added? = none,
}

// Added words keep the name that players' saves have for them.
pub RiverSave is Json {
  is_saved = true
  added as "taught"
}

pub const nothing_saved = RiverSave {}

pub fn RiverSave.added_words(self) -> List<Text> { @added?.words else [] }

// Returns the river on the chart that has this name and this save, if there is one.
pub fn RiverSave.river(self, name: Str) -> River? {
  claim if result is some(river) { river.name() == name }

  if Classic.from_name(name) is some(classic) { return :classic(classic) }
  kept = try @own
  plan = Plan.read(kept.entries) catch _ { return none }
  river = River.own(plan)
  if river.name() == name and Classic.matching(plan) is none { river } else { none }
}

// Solves the river that this is saved for, with its words. Returns none if it can't be played.
pub fn RiverSave.open(self, name: Str) -> Attempt? {
  claim if result is some(attempt) { attempt.game.puzzle.added == @added_words() }

  Attempt.open(try @river(name), @added_words())
}

// A river of the player's own is on the chart until it's removed.
pub fn RiverSave.is_charted(self, river: River) -> Bool { river is :classic(_) or @own is not none }

// The par that was last worked out, which the chart shows so that it needn't solve every river.
//
// There are two places for it. An own river has had one in `own` since before there were added
// words, and one of the twelve has no `own`, so added words came with a par of their own. Where a
// river has both, that one counts. The one in `own` is then no longer written, and goes stale.
pub fn RiverSave.last_par(self) -> edit Int? {
  if edit @added is some(added) { return added.last_par }
  if edit @own is some(kept) { return kept.last_par }
  none
}

// One of the twelve has its written par until a word is added. Any other goes by its last par,
// which only an Attempt knows to be true. A river that has been removed has none.
pub fn RiverSave.par(self, river: River) -> Int? {
  if river is :classic(classic) and @added is none { return classic.par }
  try @last_par()
}

// Par is the fewest crossings possible, so a saved best that's under it is no score.
pub fn RiverSave.valid_best(self, river: River) -> Int? {
  crossings = try @best
  if crossings < try @par(river) { none } else { crossings }
}

// Takes the attempt's par, unless its tab has missed a word. That par may be too high, and would
// put an honest best under it.
pub fn RiverSave.with_par(self, attempt: Attempt) -> RiverSave {
  spec river = attempt.river
  claim if @is_charted(river) {
    result.par(river)
      == if attempt.game.puzzle.added == @added_words() { some(attempt.par) } else { @par(river) }
  }

  claim result.route == @route and result.best == @best
  claim result.added_words() == @added_words() and result.own?.entries == @own?.entries

  var save = copy self
  if attempt.game.puzzle.added == @added_words() and edit save.last_par() is some(par) {
    par = attempt.par
  }

  save
}

// Takes the attempt's game, unless that would erase one that its tab has never heard of. `known` is
// the saved route as that tab last heard of it.
pub fn RiverSave.with_game(self, attempt: Attempt, known: [Text]) -> RiverSave {
  claim result.route == if @route == known { attempt.game.route } else { @route }
  claim result == RiverSave { ..self, route: result.route }

  if @route == known { RiverSave { ..self, route: attempt.game.route } } else { self }
}

// A win sets the best unless an earlier one was shorter, and nothing else does.
pub fn RiverSave.with_win(self, attempt: Attempt) -> RiverSave {
  spec river = attempt.river
  spec game = attempt.game
  claim result == RiverSave { ..self, best: result.best }

  // That no win is under par is only tested, so this says that one would leave the best alone.
  claim if game.is_won() and @par(river) is some(par) and game.route.size >= par {
    if @best is some(best) and par <= best < game.route.size {
      result.valid_best(river) == best
    } else {
      result.valid_best(river) == game.route.size
    }
  } else {
    result.best == @best
  }

  crossings = attempt.game.route.size
  if attempt.game.is_won() and @par(attempt.river) is some(par) and crossings >= par {
    return RiverSave { ..self, best: min(crossings, @valid_best(attempt.river) else crossings) }
  }

  self
}
