// What's kept between visits. Rivers are saved by name, so they can be added to or reordered.
import json { Json }
import ./rivers { River }

pub data Progress {
  river: Text = "",
  routes: Map<Text, List<Text>> = Map(),
  bests: Map<Text, Int> = Map(),
}

Progress is Json

pub fn Progress.current(self) -> River { River.from_name(@river) else River.all[0] }

pub fn Progress.route(self, river: River) -> List<Text> { @routes.get(river.name) else [] }

pub fn Progress.best(self, river: River) -> Int? { @bests.get(river.name) }

pub fn Progress.record(edit self, river: River, route: [Text], is_won: Bool) {
  // A best score is never lost, and never gets worse.
  claim every name, best in old @bests { @bests.get(name) is some(now) and now <= best }
  claim if is_won {
    @best(river) is some(best) and best <= route.size
  } else {
    @bests == old @bests
  }

  @river = river.name
  @routes[river.name] = route.list()
  if is_won {
    @bests[river.name] = min(route.size, @best(river) else route.size)
  }
}

pub const most_stars = 3

// A return trip and the crossing after it cost two, so two stars allow for one such detour.
pub fn stars_for(crossings: Int, par: Int) -> Int {
  if crossings <= par { most_stars } else if crossings - 2 <= par { 2 } else { 1 }
}

pub fn Progress.stars(self, river: River) -> Int {
  @best(river).map(best => stars_for(best, river.par)) else 0
}
