// The best way on from wherever play has led.
import ./attempt { Attempt }
import ./game { Game }
import ./puzzle { Route, needs_over, wins }
import ./quick_search { best_route }
import ./rowing_back { never_stranded }

// Returns a shortest way to finish this game. At worst that's to row every word back, and make par.
pub fn way_on(attempt: Attempt) -> Route? {
  spec game = attempt.game
  claim if result is some(route) {
    wins(game.puzzle, game.position, route)
      and needs_over(game.puzzle, game.position, route.size - 1)
  }

  // There's always a hint, unless the river can't be crossed in par even from the start.
  claim if result is none and game.route.size + attempt.par <= Size.max_items() {
    needs_over(game.puzzle, game.puzzle.start(), attempt.par)
  }

  claim terminates

  proof is_within_reach(attempt.game, attempt.par)
  most = attempt.game.route.size + attempt.par
  best_route(attempt.game.puzzle, attempt.game.position, most)
}

// Rowing back and then making par is always a way to finish, if a list can hold that route.
proof fn is_within_reach(game: Game, par: Int) {
  claim if game.route.size + par <= Size.max_items()
      and needs_over(game.puzzle, game.position, game.route.size + par) {
    needs_over(game.puzzle, game.puzzle.start(), par)
  }

  if game.route.size + par <= Size.max_items()
      and needs_over(game.puzzle, game.position, game.route.size + par) {
    prove every route: Route {
      if wins(game.puzzle, game.puzzle.start(), route) { route.size > par }
    } by {
      never_stranded(game, route)
    }
  }
}
