// What's kept between visits. Rivers are saved by name, so they can be added to or reordered.
import json { Json }
import ./attempt { Attempt }
import ./rivers { Classic, River }

pub type Progress {
  river: Text = "",
  routes: Map<Text, List<Text>> = Map(),
  bests: Map<Text, Int> = Map(),
}
  // Unless it's under par, a best score is never lost, never gets worse, and never goes under par.
  claim every method {
    every name, best in (old self).bests {
      is_under_par(name, best)
        or (@bests.get(name) is some(now) and now <= best and not is_under_par(name, now))
    }
  }

pub Progress is Json

spec fn is_under_par(name: Text, crossings: Int) -> Bool {
  any classic: Classic { classic.name == name and crossings < classic.par }
}

pub fn Progress.new() -> Progress { Progress {} }

pub fn Progress.current(self) -> River { :classic(Classic.from_name(@river) else :wolfs_ford) }

pub fn Progress.route(self, river: River) -> List<Text> { @routes.get(river.name()) else [] }

// Par is the fewest crossings possible, so a saved best that's under it is no score.
pub fn Progress.best(self, river: River) -> Int? {
  // No best is under par, whatever has been saved, and any other that's saved is given as it is.
  claim if result is some(best) { best >= river.par() and @bests.get(river.name()) == best }
  claim if @bests.get(river.name()) is some(saved) and saved >= river.par() { result == saved }

  crossings = try @bests.get(river.name())
  if crossings < river.par() { none } else { crossings }
}

// `known` is the river's saved route as the player's tab last heard of it.
pub fn Progress.record(edit self, attempt: Attempt, known: [Text]) {
  spec river = attempt.river
  spec game = attempt.game
  spec earlier = (old self).route(river)
  claim @current() == river

  // The game is saved, unless that would erase one that its tab has never heard of.
  claim @route(river) == if earlier == known { game.route } else { earlier }

  // A win sets the best unless an earlier one was shorter, and nothing else does. That no win is
  // under par is only tested, so this says that one would leave the best alone.
  claim if not game.is_won() or game.route.size < river.par() {
    @best(river) == (old self).best(river)
  } else if (old self).best(river) is some(best) and best < game.route.size {
    @best(river) == best
  } else {
    @best(river) == game.route.size
  }

  // What's saved under any other name is left alone, even if no river has that name now.
  claim every name: Text {
    name == river.name()
      or (@routes.get(name) == (old @routes).get(name)
        and @bests.get(name) == (old @bests).get(name))
  }

  claim every other: River {
    other.name() == river.name()
      or (@route(other) == (old self).route(other) and @best(other) == (old self).best(other))
  }

  (name, crossings) = (attempt.river.name(), attempt.game.route.size)
  @river = name
  if @route(attempt.river) == known { @routes[name] = attempt.game.route }
  if attempt.game.is_won() and crossings >= attempt.river.par() {
    @bests[name] = min(crossings, @best(attempt.river) else crossings)
  }
}

pub const most_stars = 3

// A return trip and the crossing after it cost two, so two stars allow for one such detour.
pub fn stars_for(crossings: Int, par: Int) -> Int {
  claim (result == 3) == (crossings <= par)
  claim (result == 2) == (par < crossings <= par + 2)
  claim (result == 1) == (par + 2 < crossings)

  if crossings <= par { most_stars } else if crossings - 2 <= par { 2 } else { 1 }
}

pub fn Progress.stars(self, river: River) -> Int {
  claim if @best(river) is some(best) {
    result == stars_for(best, river.par())
  } else {
    result == 0
  }

  @best(river).map(best => stars_for(best, river.par())) else 0
}
