import random
import ./rivers { River }
import ./solver { solve }

fn expect_to_win(take game: Game, route: Route) {
  for word in route { expect game.load_word(word) and game.row() == :landed }
  expect game.is_won()
}

test "from the start of each river, the hints make par" {
  for river in River.all {
    game = Game(river.puzzle())
    route = way_on(game, river.par) else panic("there's no hint")
    expect route.size == river.par
    expect_to_win(game, route)
  }
}

test "wherever a player has wandered, the hints need no more crossings than the solver" {
  set_time_limit(120s)
  river = River.all[each(0..River.all.size)]
  var game = Game(river.puzzle()), rng = random.new(7)
  while game.route.size < 12 and not game.is_won() {
    words = game.choices()
    expect game.load_word(words[rng.below(words.size)])
    if game.row() != :landed or game.route.size % 3 != 0 { continue }

    route = way_on(game, river.par) else panic("there's no hint")
    expect solve(game.puzzle, game.position).map(best => best.size) == route.size
    expect_to_win(game, route)
  }
}

test "the search gives up on a cargo that can't be got across" {
  // No word here has a Q.
  expect way_on(Game(Puzzle("ATATATATATAQ".bytes.list(), 5, [])), 21) is none
}

test "the search takes as many crossings as it's allowed, and no more" {
  game = Game(River.last_crossing.puzzle())
  expect way_on(game, 8) is none
  expect way_on(game, 9).map(route => route.size) == 9
}
