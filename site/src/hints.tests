import random
import ./rivers { Classic }
import ./solver { solve }

fn hinted(attempt: Attempt) -> Route { way_on(attempt) else panic("there's no hint") }

fn expect_to_win(take attempt: Attempt, route: Route) {
  for word in route { expect attempt.load_word(word) and attempt.row() == :landed }
  expect attempt.game.is_won()
}

test "from the start of each river, the hints make par" {
  for river in Classic.all {
    attempt = Attempt(river)
    route = hinted(attempt)
    expect route.size == river.par
    expect_to_win(attempt, route)
  }
}

test "wherever a player has wandered, the hints need no more crossings than the solver" {
  set_time_limit(120s)
  river = Classic.all[each(0..Classic.all.size)]
  var attempt = Attempt(river), rng = random.new(7)
  while attempt.game.route.size < 12 and not attempt.game.is_won() {
    words = attempt.game.choices()
    expect attempt.load_word(words[rng.below(words.size)])
    if attempt.row() != :landed or attempt.game.route.size % 3 != 0 { continue }

    route = hinted(attempt)
    expect solve(attempt.game.puzzle, attempt.game.position).map(best => best.size) == route.size
    expect_to_win(attempt, route)
  }
}
