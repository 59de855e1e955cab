// What's kept between visits. Rivers are saved by name, so they can be added to or reordered.
import ./attempt { Attempt }
import ./plan { Plan }
import ./river_save { Added, Kept, RiverSave, nothing_saved }
import ./rivers { Classic, River, name_of }

pub type Progress {
  // The name of the river that was played last.
  pub readonly river: Text,
  // By their rivers' names. One that's missing is the same as one that has nothing saved.
  pub readonly saves: Map<Text, RiverSave>,
}
  // Unless it's under par, a best score is never lost, never gets worse, and never goes under par.
  // Only removing its river takes it away.
  claim every method except [remove] {
    every name, earlier in (old self).saves {
      if earlier.best is some(best) and not is_under_par(name, @save_of(name), best) {
        @save_of(name).best is some(now)
          and now <= best
          and not is_under_par(name, @save_of(name), now)
      }
    }
  }
  // Only removing its river takes an added word away.
  claim every method except [remove] {
    every name, earlier in (old self).saves {
      every word in earlier.added_words() { @save_of(name).added_words().has(word) }
    }
  }

spec fn is_under_par(name: Text, save: RiverSave, crossings: Int) -> Bool {
  if save.added is some(it) { return crossings < it.last_par }
  if Classic.from_name(name) is some(classic) { return crossings < classic.par }
  save.own is some(kept) and crossings < kept.last_par
}

// Whatever is saved under any other name is as it was, even if no river has that name now.
spec fn differ_only_in(name: Text, before: Progress, after: Progress) -> Bool {
  every other: Text {
    other == name or after.save_of(other) == before.save_of(other)
  }
}

pub fn Progress.new(river: Text = "", take saves: Map<Text, RiverSave> = Map()) -> Progress {
  claim every name: Text { result.save_of(name) == (saves.get(name) else nothing_saved) }

  Progress { river, saves }
}

pub fn Progress.save_of(self, name: Str) -> read RiverSave { @saves.get(name) else nothing_saved }

pub fn Progress.is_empty(self) -> Bool { @saves.all((_, save) => save == nothing_saved) }

// The names of the rivers whose saves aren't as they were.
pub fn Progress.changed_since(self, earlier: Progress) -> List<Text> {
  claim every name: Text {
    result.has(name) == (@save_of(name) != earlier.save_of(name))
  }

  names = @saves.keys() + earlier.saves.keys().filter(name => not @saves.has(name))
  names.filter(name => @save_of(name) != earlier.save_of(name))
}

pub fn Progress.current(self) -> River { @find(@river) else :classic(:wolfs_ford) }

// Returns the river on the chart that has this name.
pub fn Progress.find(self, name: Str) -> River? {
  claim if result is some(river) { river.name() == name }

  @save_of(name).river(name)
}

// Oldest first.
pub fn Progress.own_rivers(self) -> List<River> {
  names = @saves.keys().sorted_by(name => @save_of(name).own?.number else 0)
  names.filter_map(name => @find(name)).filter(river => river is :own(_))
}

// A river that's on the chart already keeps the order that its letters have there.
pub fn Progress.as_kept(self, plan: Plan) -> Plan {
  if @find(name_of(plan)) is some(:own(kept)) { kept } else { plan }
}

// Where Next river leads, and then where it leads if that one can't be crossed, and so on.
pub fn Progress.after(self, river: River) -> List<River> {
  if river is :classic(classic) { return [:classic(classic.next())] }
  rivers = @own_rivers()
  at = rivers.find_where(other => other.name() == river.name())
  rivers[at.map(it => it + 1) else rivers.size..] + [River.classic(:wolfs_ford)]
}

// Puts a river on the chart, unless it's there already.
pub fn Progress.keep(edit self, attempt: Attempt) {
  spec name = attempt.river.name()
  claim @has(attempt.river)
  claim if (old self).find(name) is not none { identical(self, old self) }
  claim @save_of(name) == RiverSave { ..(old self).save_of(name), own: @save_of(name).own }
  claim differ_only_in(name, old self, self)

  if attempt.river is :own(plan) and @find(attempt.river.name()) is none {
    newest = @saves.filter_map((_, save) => save.own?.number).max() else 0
    number = newest.checked_add(1) else newest
    edit save = @saves.get_or_insert(attempt.river.name(), nothing_saved)
    save.own = Kept { entries: plan.entries(), last_par: attempt.par, number }
  }
}

// Takes one of the player's own rivers off the chart, with its game, its best and its words.
pub fn Progress.remove(edit self, plan: Plan) {
  claim @save_of(name_of(plan)) == nothing_saved
  claim differ_only_in(name_of(plan), old self, self)

  gone = name_of(plan)
  @saves.retain((name, _) => name != gone)
}

fn Progress.has(self, river: River) -> Bool { @save_of(river.name()).is_charted(river) }

pub fn Progress.route(self, river: River) -> List<Text> { @save_of(river.name()).route }

pub fn Progress.added_words(self, river: River) -> List<Text> {
  @save_of(river.name()).added_words()
}

pub fn Progress.par(self, river: River) -> Int? {
  claim if @has(river) { result is not none }
  claim if river is :classic(classic) and @save_of(classic.name).added is none {
    result == classic.par
  }

  @save_of(river.name()).par(river)
}

pub fn Progress.best(self, river: River) -> Int? {
  spec saved = @save_of(river.name()).best

  // No best is under par, whatever has been saved, and any other that's saved is given as it is.
  claim if result is some(best) { @par(river) is some(par) and best >= par and saved == best }
  claim if saved is some(best) and @par(river) is some(par) and best >= par { result == best }

  @save_of(river.name()).valid_best(river)
}

// Adds a word to a river, unless it's there already or the river has been removed.
pub fn Progress.record_word(edit self, river: River, word: Text) {
  spec name = river.name()
  claim every any_word: Text {
    @added_words(river).has(any_word)
      == ((old self).added_words(river).has(any_word) or (any_word == word and @has(river)))
  }

  claim @save_of(name) == RiverSave { ..(old self).save_of(name), added: @save_of(name).added }
  claim @river == old @river and differ_only_in(name, old self, self)
  claim every any_river: River { @best(any_river) == (old self).best(any_river) }

  if not @has(river) { return }
  last_par = @par(river) else panic("a river on the chart has a par")
  var words = @added_words(river)
  if not words.has(word) { words.push(word) }
  @saves.get_or_insert(river.name(), nothing_saved).added = Added { words, last_par }
}

// Saves an attempt's par, its game and any win, and notes its river as the last one played.
pub fn Progress.record(edit self, attempt: Attempt, known: [Text]) {
  spec river = attempt.river
  spec earlier = (old self).save_of(river.name())

  // A river that isn't on the chart has been removed, and nothing of it comes back.
  claim if (old self).has(river) {
    @river == river.name()
      and @save_of(river.name())
        == earlier.with_par(attempt).with_game(attempt, known).with_win(attempt)
  } else {
    identical(self, old self)
  }

  // The page comes back to this river, and to this game if its tab was up to date.
  claim if river is :classic(_) { @current() == river }
  claim if @has(river) and (old self).route(river) == known { @route(river) == attempt.game.route }
  claim differ_only_in(river.name(), old self, self)

  if not @has(attempt.river) { return }
  @river = attempt.river.name()

  // A win is judged by the newest par, so that goes first.
  save = @save_of(@river).with_par(attempt).with_game(attempt, known).with_win(attempt)
  @saves[@river] = save
}

pub const most_stars = 3

// A return trip and the crossing after it cost two, so two stars allow for one such detour.
pub fn stars_for(crossings: Int, par: Int) -> Int {
  claim (result == 3) == (crossings <= par)
  claim (result == 2) == (par < crossings <= par + 2)
  claim (result == 1) == (par + 2 < crossings)

  if crossings <= par { most_stars } else if crossings - 1 <= par + 1 { 2 } else { 1 }
}

pub fn Progress.stars(self, river: River) -> Int {
  claim if @best(river) is some(best) {
    @par(river) is some(par) and result == stars_for(best, par)
  } else {
    result == 0
  }

  if @best(river) is some(best) and @par(river) is some(par) { stars_for(best, par) } else { 0 }
}
