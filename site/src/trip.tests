import sim

type Step = carry | load | undo | restart
type Steps = List<Step> where it.size <= 24

// Undo's history is a library's, and no claim can look inside it.
test "Undo goes back through each crossing and restart, on the same river" (
  river: River,
  steps: Steps,
) {
  var trip = Trip.resume(river, []), route = List<Text>(), earlier = List<List<Text>>()
  for step in steps {
    word = sim.one_of(trip.attempt.game.choices())
    match step {
      :load => _ = trip.attempt.load_word(word)
      :carry => if trip.attempt.load_word(word) and trip.row() == :landed {
        earlier.push(route)
        route.push(word)
      }
      :undo => {
        trip.undo()
        if earlier.pop() is some(last) { route = last }
        expect trip.attempt.game.boat.is_empty()
      }
      :restart => {
        trip.restart()
        earlier.push(route)
        route = []
      }
    }

    expect trip.attempt.river == river and trip.attempt.game.route == route
    expect trip.history.can_undo() == not earlier.is_empty()
  }

  // What's saved of a trip brings all of it back.
  expect Trip.resume(river, route).attempt.game.route == route
}
