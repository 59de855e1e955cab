// Joins changes that a tab couldn't save with those that other tabs have saved meanwhile. `mine`
// and `theirs` have both been made from `earlier`.
import ./progress { Progress, RiverSave, Taught }

pub fn merged(earlier: Progress, mine: Progress, theirs: Progress) -> Progress {
  claim every name: Text {
    result.save_of(name)
      == merged_river(earlier.save_of(name), mine.save_of(name), theirs.save_of(name))
  }

  var saves = Map<Text, RiverSave>()
  for name in Set.of(theirs.names() + mine.names()) {
    saves[name] = merged_river(earlier.save_of(name), mine.save_of(name), theirs.save_of(name))
  }

  Progress.of(latest(earlier.river, mine.river, theirs.river), saves)
}

fn merged_river(earlier: RiverSave, mine: RiverSave, theirs: RiverSave) -> RiverSave {
  // A river that only one side has touched is just as that side left it.
  claim if theirs == earlier { result == mine }
  claim if mine == earlier { result == theirs }

  // Unless one side has removed the river, both sides' new words and wins count.
  spec is_kept = earlier.own is none or (mine.own is not none and theirs.own is not none)
  claim if is_kept {
    (result.own is none) == (mine.own is none and theirs.own is none)
  }

  claim every word in mine.words() + theirs.words() {
    if is_kept and not earlier.words().has(word) { result.words().has(word) }
  }

  claim every side in [mine, theirs] {
    if is_kept and side.best is some(won) and side.best != earlier.best {
      result.best is some(best) and best <= won
    }
  }

  // A river has one game, and no tab saves over one that it hasn't shown.
  claim if is_kept {
    result.route == if theirs.route == earlier.route { mine.route } else { theirs.route }
  }

  if theirs == earlier { return mine }
  if mine == earlier { return theirs }
  if earlier.own is not none and (mine.own is none or theirs.own is none) { return RiverSave {} }
  RiverSave {
    route: latest(earlier.route, mine.route, theirs.route),
    best: [mine.best, theirs.best].filter(it => it != earlier.best).filter_map(it => it).min()
      else latest(earlier.best, mine.best, theirs.best),
    own: latest(earlier.own, mine.own, theirs.own),
    taught: merged_words(earlier, mine, theirs),
  }
}

// Where both sides have changed a value, the one that has been saved stays.
fn latest<T: Equal + Copy + Owned>(earlier: T, mine: T, theirs: T) -> T {
  if theirs == earlier { mine } else { theirs }
}

fn merged_words(earlier: RiverSave, mine: RiverSave, theirs: RiverSave) -> Taught? {
  if theirs.taught == earlier.taught { return mine.taught }
  waiting = mine.taught else return theirs.taught
  known = Set.of(earlier.words() + theirs.words())
  words = theirs.words() + waiting.words.filter(word => not known.has(word))
  if words == theirs.words() { return theirs.taught }
  Taught { ..waiting, words }
}
