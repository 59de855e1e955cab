// An attempt at a river, with the earlier states that Undo goes back to.
import extra/undo { History }
import ./attempt { Attempt }
import ./game { Game, Outcome }
import ./puzzle { follow, follow_part }

pub data Trip { attempt: Attempt, history: History<Game> }

// A saved route is played again by the rules, and is followed only for as long as they allow it.
pub fn Trip.resume(start: Attempt, route: [Text]) -> Trip {
  spec game = result.attempt.game
  spec played = game.route
  claim result.attempt.river == start.river
    and game.puzzle == start.game.puzzle
    and game.boat.is_empty()
  claim played.size <= route.size and played == route[..played.size]

  // However long the route is, it's cut short only by a win, or by a word that the rules refuse.
  claim played.size == route.size
    or game.is_won()
    or follow(game.puzzle, game.puzzle.start(), route[..played.size + 1]) is none

  var trip = Trip { attempt: start.afresh(), history: History<Game>.new() }
  for at, word in route {
    invariant trip.attempt.river == start.river and trip.attempt.game.route == route[..at]

    // The rules allow one more word of the route just if it's listed, and can cross from here.
    spec before = trip.attempt.game
    prove follow(before.puzzle, before.puzzle.start(), route[..at + 1])
      == if before.puzzle.words.has(word) {
        before.puzzle.cross(before.position, word)
      } else {
        none
      }

    if not trip.attempt.load_word(word) or trip.row() != :landed { break }
  }

  trip.attempt.unload_all()
  trip
}

// Any game that can be played comes back from its saved route with every crossing.
pub proof fn comes_back_whole(attempt: Attempt) {
  spec game = attempt.game
  claim if Trip.resume(attempt, game.route) returns trip {
    trip.attempt.game.route == game.route and trip.attempt.game.position == game.position
  }

  if Trip.resume(attempt, game.route) returns trip {
    resumed = trip.attempt.game
    if resumed.route.size < game.route.size {
      follow_part(game.puzzle, game.puzzle.start(), game.route, resumed.route.size + 1)
    }
  }
}

pub fn Trip.row(edit self) -> Outcome {
  before = copy @attempt.game
  outcome = @attempt.row()
  if outcome == :landed { @history.record(before) }
  outcome
}

pub fn Trip.undo(edit self) {
  claim @attempt.river == old @attempt.river and @attempt.game.puzzle == old @attempt.game.puzzle

  var earlier = copy @attempt.game
  @history.undo(edit earlier)
  @attempt.go_back_to(earlier)
  @attempt.unload_all()
}

pub fn Trip.restart(edit self) {
  claim @attempt.river == old @attempt.river and @attempt.game.route.is_empty()
  claim @attempt.game.puzzle == old @attempt.game.puzzle

  @history.record(replace(edit @attempt, @attempt.afresh()).game)
}
