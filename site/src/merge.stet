// Joins changes that a tab couldn't save with those that other tabs have saved meanwhile. `mine`
// and `theirs` have both been made from `earlier`.
import ./progress { Progress }
import ./river_save { Added, RiverSave, nothing_saved }

pub fn merged(earlier: Progress, mine: Progress, theirs: Progress) -> Progress {
  claim every name: Text {
    if merged_river(
      name,
      earlier.save_of(name),
      mine.save_of(name),
      theirs.save_of(name),
    ) returns save {
      result.save_of(name) == save
    }
  }

  var saves = copy theirs.saves
  waiting = mine.changed_since(earlier)
  for at, name in waiting {
    invariant every done in waiting[..at] {
      saves.get(done)
        == merged_river(done, earlier.save_of(done), mine.save_of(done), theirs.save_of(done))
    }

    invariant every other: Text {
      waiting[..at].has(other) or saves.get(other) == theirs.saves.get(other)
    }

    saves[name] =
      merged_river(name, earlier.save_of(name), mine.save_of(name), theirs.save_of(name))
  }

  Progress(latest(earlier.river, mine.river, theirs.river), saves)
}

fn merged_river(name: Str, earlier: RiverSave, mine: RiverSave, theirs: RiverSave) -> RiverSave {
  claim if mine == nothing_saved and theirs == mine { result == mine }

  // A river that only one side has touched is just as that side left it.
  claim if theirs == earlier { result == mine }
  claim if mine == earlier { result == theirs }

  // Unless one side has removed the river, both sides' new words and wins count.
  spec is_kept = earlier.own is none or (mine.own is not none and theirs.own is not none)
  claim if is_kept {
    (result.own is none) == (mine.own is none and theirs.own is none)
  }

  claim every word in theirs.added_words() {
    if is_kept and not earlier.added_words().has(word) { result.added_words().has(word) }
  }

  claim if is_kept and theirs.added_words() == earlier.added_words() {
    result.added_words() == mine.added_words()
  }

  claim every side in [mine, theirs] {
    if is_kept and side.best is some(won) and side.best != earlier.best {
      result.best is some(best) and best <= won
    }
  }

  // A river has one game, and no tab saves over one that it hasn't shown.
  claim if is_kept {
    result.route == if theirs.route == earlier.route { mine.route } else { theirs.route }
  }

  if theirs == earlier { return mine }
  if mine == earlier { return theirs }
  if earlier.own is not none and (mine.own is none or theirs.own is none) { return nothing_saved }
  RiverSave {
    route: latest(earlier.route, mine.route, theirs.route),
    best: [mine.best, theirs.best].filter(it => it != earlier.best).filter_map(it => it).min()
      else latest(earlier.best, mine.best, theirs.best),
    own: latest(earlier.own, mine.own, theirs.own),
    added: merged_words(name, earlier, mine, theirs),
  }
}

// Where both sides have changed a value, the one that has been saved stays.
fn latest<T: Equal + Copy + Owned>(earlier: T, mine: T, theirs: T) -> T {
  if theirs == earlier { mine } else { theirs }
}

// A word that's waiting was checked against par without the other side's new words.
fn merged_words(name: Str, earlier: RiverSave, mine: RiverSave, theirs: RiverSave) -> Added? {
  spec words = result?.words else []
  claim if theirs.added_words() == earlier.added_words() {
    result == mine.added
  } else {
    every word in theirs.added_words() { words.has(word) }
  }

  if theirs.added_words() == earlier.added_words() { return mine.added }
  known = Set.of(earlier.added_words() + theirs.added_words())
  waiting = mine.added_words().filter(word => not known.has(word))
  if waiting.is_empty() { return theirs.added }

  var attempt = theirs.open(name) else return theirs.added
  for word in waiting {
    invariant every saved in theirs.added_words() { attempt.game.puzzle.added.has(saved) }

    _ = attempt.widen_unless_shorter(word)
  }

  Added { words: attempt.game.puzzle.added, last_par: attempt.par }
}

// The words that were waiting, and that merging has left out of a river that's still there.
pub fn words_left_out(earlier: Progress, mine: Progress, joined: Progress) -> List<Text> {
  mine.changed_since(earlier).flat_map(name => {
    waiting = mine.save_of(name).added_words()
    if waiting == joined.save_of(name).added_words() or joined.find(name) is none { return [] }
    known = Set.of(earlier.save_of(name).added_words() + joined.save_of(name).added_words())
    waiting.filter(word => not known.has(word))
  })
}
