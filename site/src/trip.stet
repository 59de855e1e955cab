// One attempt at a river, with the earlier states that Undo goes back to.
import extra/undo { History }
import ./game { Game, Outcome }
import ./rivers { River }

pub data Trip { river: River, game: Game, history: History<Game> }

// A saved route is played again by the rules, and is followed only for as long as they allow it.
pub fn Trip.resume(river: River, route: [Text]) -> Trip {
  var trip = Trip { river, game: Game(river.puzzle()), history: History<Game>.new() }
  for word in route {
    if not trip.game.load_word(word) or trip.row() != :landed { break }
  }

  trip.game.unload_all()
  trip
}

pub fn Trip.row(edit self) -> Outcome {
  before = copy @game
  outcome = @game.row()
  if outcome == :landed { @history.record(before) }
  outcome
}

pub fn Trip.undo(edit self) {
  @history.undo(edit @game)
  @game.unload_all()
}

pub fn Trip.restart(edit self) { @history.record(replace(edit @game, Game(@river.puzzle()))) }
