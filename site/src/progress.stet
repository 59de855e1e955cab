// What's kept between visits. Rivers are saved by name, so they can be added to or reordered.
import json { Json }
import ./attempt { Attempt }
import ./plan { Entries, Plan }
import ./rivers { Classic, River, name_of }

// One of the player's own rivers. It's checked as it's used, so a damaged one spoils no other.
pub data Kept {
  entries: Entries = Entries {},
  last_par: Int = 0,
  // A newer river's is higher. Those from before there were numbers are in order already.
  number: Int = 0,
}

pub Kept is Json

// The words that the player has added to a river, and its last par with them.
pub data Taught { words: List<Text> = [], last_par: Int = 0 }
pub Taught is Json

// All that's saved under one river's name.
pub data RiverSave {
  route: List<Text> = [],
  best: Int? = none,
  own: Kept? = none,
  taught: Taught? = none,
}

pub RiverSave is Json { is_saved = true }

pub fn RiverSave.words(self) -> List<Text> { @taught?.words else [] }

// Solves the river that this is saved for, with its words. Returns none if it can't be played.
pub fn RiverSave.open(self, name: Str) -> Attempt? {
  claim if result is some(attempt) { attempt.game.puzzle.added == @words() }

  var own = Map<Text, Kept>()
  if @own is some(kept) { own[name] = kept }
  Attempt.open(try Progress { own }.find(name), @words())
}

pub type Progress {
  pub readonly river: Text = "",
  routes: Map<Text, List<Text>> = Map(),
  bests: Map<Text, Int> = Map(),
  own: Map<Text, Kept> = Map(),
  taught: Map<Text, Taught> = Map(),
}
  // Unless it's under par, a best score is never lost, never gets worse, and never goes under par.
  // Only removing its river takes it away.
  claim every method except [remove] {
    every name, best in (old self).bests {
      is_under_par(@own, @taught, name, best)
        or (@bests.get(name) is some(now)
          and now <= best
          and not is_under_par(@own, @taught, name, now))
    }
  }
  // Only removing its river takes an added word away.
  claim every method except [remove] {
    every name, earlier in (old self).taught {
      @taught.get(name) is some(now) and every word in earlier.words { now.words.has(word) }
    }
  }

pub Progress is Json

spec fn is_under_par(
  own: Map<Text, Kept>,
  taught: Map<Text, Taught>,
  name: Text,
  crossings: Int,
) -> Bool {
  if taught.get(name) is some(it) { return crossings < it.last_par }
  if Classic.from_name(name) is some(classic) { return crossings < classic.par }
  own.get(name) is some(kept) and crossings < kept.last_par
}

pub fn Progress.new() -> Progress { Progress {} }

pub fn Progress.of(river: Str, saves: Map<Text, RiverSave>) -> Progress {
  claim every name: Text { result.save_of(name) == (saves.get(name) else RiverSave {}) }

  var routes = Map<Text, List<Text>>(), bests = Map<Text, Int>()
  var own = Map<Text, Kept>(), taught = Map<Text, Taught>()
  for name, save in saves {
    if not save.route.is_empty() { routes[name] = save.route }
    if save.best is some(best) { bests[name] = best }
    if save.own is some(kept) { own[name] = kept }
    if save.taught is some(words) { taught[name] = words }
  }

  Progress { river, routes, bests, own, taught }
}

pub fn Progress.save_of(self, name: Str) -> RiverSave {
  RiverSave {
    route: @routes.get(name) else [],
    best: @bests.get(name),
    own: @own.get(name),
    taught: @taught.get(name),
  }
}

// Each name that anything is saved under is here at least once.
pub fn Progress.names(self) -> List<Text> {
  claim every name: Text { result.has(name) or @save_of(name) == RiverSave {} }

  @own.keys() + @routes.keys() + @bests.keys() + @taught.keys()
}

pub fn Progress.current(self) -> River { @find(@river) else :classic(:wolfs_ford) }

// Returns the river on the chart that has this name.
pub fn Progress.find(self, name: Str) -> River? {
  claim if result is some(river) { river.name() == name }

  if Classic.from_name(name) is some(classic) { return :classic(classic) }
  kept = try @own.get(name)
  plan = Plan.read(kept.entries) catch _ { return none }
  river = River.own(plan)
  if river.name() == name and Classic.matching(plan) is none { river } else { none }
}

// Oldest first.
pub fn Progress.own_rivers(self) -> List<River> {
  names = @own.keys().sorted_by(name => @own.get(name)?.number else 0)
  names.filter_map(name => @find(name)).filter(river => river is :own(_))
}

// A river that's on the chart already keeps the order that its letters have there.
pub fn Progress.as_kept(self, plan: Plan) -> Plan {
  if @find(name_of(plan)) is some(:own(kept)) { kept } else { plan }
}

// Where Next river leads, and then where it leads if that one can't be crossed, and so on.
pub fn Progress.after(self, river: River) -> List<River> {
  if river is :classic(classic) { return [:classic(classic.next())] }
  rivers = @own_rivers()
  at = rivers.find_where(other => other.name() == river.name())
  rivers[at.map(it => it + 1) else rivers.size..] + [River.classic(:wolfs_ford)]
}

// Puts a river on the chart, unless it's there already.
pub fn Progress.keep(edit self, attempt: Attempt) {
  spec name = attempt.river.name()
  claim @has(attempt.river)
  claim if (old self).find(name) is not none { identical(self, old self) }
  claim @routes == old @routes and @bests == old @bests and @taught == old @taught
  claim every other: Text { other == name or @own.get(other) == (old @own).get(other) }

  if attempt.river is :own(plan) and @find(attempt.river.name()) is none {
    newest = @own.values().map(kept => kept.number).max() else 0
    number = newest.checked_add(1) else newest
    @own[attempt.river.name()] = Kept { entries: plan.entries(), last_par: attempt.par, number }
  }
}

// Takes one of the player's own rivers off the chart, with its game, its best and its words.
pub fn Progress.remove(edit self, plan: Plan) {
  spec removed = name_of(plan)
  claim not @own.has(removed) and not @routes.has(removed) and not @bests.has(removed)
  claim not @taught.has(removed)
  claim every name: Text {
    name == removed
      or (@routes.get(name) == (old @routes).get(name)
        and @bests.get(name) == (old @bests).get(name)
        and @own.get(name) == (old @own).get(name)
        and @taught.get(name) == (old @taught).get(name))
  }

  gone = name_of(plan)
  @own.retain((name, _) => name != gone)
  @routes.retain((name, _) => name != gone)
  @bests.retain((name, _) => name != gone)
  @taught.retain((name, _) => name != gone)
}

fn Progress.has(self, river: River) -> Bool { river is :classic(_) or @own.has(river.name()) }

pub fn Progress.route(self, river: River) -> List<Text> { @routes.get(river.name()) else [] }

pub fn Progress.added(self, river: River) -> List<Text> { @taught.get(river.name())?.words else [] }

// Adds a word to a river, unless it's there already or the river has been removed.
pub fn Progress.add_word(edit self, river: River, word: Text) {
  claim every any_word: Text {
    @added(river).has(any_word)
      == ((old self).added(river).has(any_word) or (any_word == word and @has(river)))
  }

  claim every other: River {
    other.name() == river.name() or @added(other) == (old self).added(other)
  }

  claim identical(self, Progress { ..old self, taught: @taught })
  claim every any_river: River { @best(any_river) == (old self).best(any_river) }

  if not @has(river) { return }
  last_par = @par(river) else panic("a river on the chart has a par")
  edit taught = @taught.get_or_insert(river.name(), Taught { last_par })
  if not taught.words.has(word) { taught.words.push(word) }
}

// Unless it's one of the twelve with no added words, a river's par is the last that was worked out,
// which only an Attempt knows to be true. One that has been removed has none.
pub fn Progress.par(self, river: River) -> Int? {
  claim if @has(river) { result is not none }
  claim if river is :classic(classic) and not @taught.has(classic.name) { result == classic.par }

  if @taught.get(river.name()) is some(taught) { return taught.last_par }
  if river is :classic(classic) { return classic.par }
  @own.get(river.name())?.last_par
}

// Par is the fewest crossings possible, so a saved best that's under it is no score.
pub fn Progress.best(self, river: River) -> Int? {
  // No best is under par, whatever has been saved, and any other that's saved is given as it is.
  claim if result is some(best) {
    @par(river) is some(par) and best >= par and @bests.get(river.name()) == best
  }

  claim if @bests.get(river.name()) is some(saved) and @par(river) is some(par) and saved >= par {
    result == saved
  }

  crossings = try @bests.get(river.name())
  if crossings < try @par(river) { none } else { crossings }
}

// `known` is the river's saved route as the player's tab last heard of it.
pub fn Progress.record(edit self, attempt: Attempt, known: [Text]) {
  spec river = attempt.river
  spec game = attempt.game
  spec earlier = (old self).route(river)
  spec is_charted = (old self).has(river)

  // A river that isn't on the chart has been removed, and nothing of it comes back.
  claim if is_charted { @river == river.name() } else { identical(self, old self) }
  claim if river is :classic(_) { @current() == river }
  claim @own.get(river.name())?.entries == (old @own).get(river.name())?.entries
  claim @added(river) == (old self).added(river)

  // A tab that missed a word may have too high a par, which would put an honest best under it.
  claim @par(river)
    == if is_charted and game.puzzle.added == @added(river) {
      some(attempt.par)
    } else {
      (old self).par(river)
    }

  // The game is saved, unless that would erase one that its tab has never heard of.
  claim @route(river) == if is_charted and earlier == known { game.route } else { earlier }

  // A win sets the best unless an earlier one was shorter, and nothing else does. That no win is
  // under par is only tested, so this says that one would leave the best alone.
  claim if is_charted and game.is_won() and @par(river) is some(par) and game.route.size >= par {
    if (old @bests).get(river.name()) is some(best) and par <= best < game.route.size {
      @best(river) == best
    } else {
      @best(river) == game.route.size
    }
  } else {
    @bests == old @bests
  }

  // What's saved under any other name is left alone, even if no river has that name now.
  claim every name: Text {
    name == river.name()
      or (@routes.get(name) == (old @routes).get(name)
        and @bests.get(name) == (old @bests).get(name)
        and @own.get(name) == (old @own).get(name)
        and @taught.get(name) == (old @taught).get(name))
  }

  claim every other: River {
    other.name() == river.name()
      or (@route(other) == (old self).route(other) and @best(other) == (old self).best(other))
  }

  if not @has(attempt.river) { return }
  (name, crossings) = (attempt.river.name(), attempt.game.route.size)
  @river = name
  if attempt.game.puzzle.added == @added(attempt.river) {
    if edit @taught.get(name) is some(taught) {
      taught.last_par = attempt.par
    } else if edit @own.get(name) is some(kept) {
      kept.last_par = attempt.par
    }
  }

  if @route(attempt.river) == known { @routes[name] = attempt.game.route }
  if attempt.game.is_won() and @par(attempt.river) is some(par) and crossings >= par {
    @bests[name] = min(crossings, @best(attempt.river) else crossings)
  }
}

pub const most_stars = 3

// A return trip and the crossing after it cost two, so two stars allow for one such detour.
pub fn stars_for(crossings: Int, par: Int) -> Int {
  claim (result == 3) == (crossings <= par)
  claim (result == 2) == (par < crossings <= par + 2)
  claim (result == 1) == (par + 2 < crossings)

  if crossings <= par { most_stars } else if crossings - 1 <= par + 1 { 2 } else { 1 }
}

pub fn Progress.stars(self, river: River) -> Int {
  claim if @best(river) is some(best) {
    @par(river) is some(par) and result == stars_for(best, par)
  } else {
    result == 0
  }

  if @best(river) is some(best) and @par(river) is some(par) { stars_for(best, par) } else { 0 }
}
