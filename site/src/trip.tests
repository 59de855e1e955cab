import sim
import ./rivers { Classic }

type Step = carry | load | undo | restart | add_word
type Steps = List<Step> where it.size <= 24

// Undo's history is a library's, and no claim can look inside it.
test "Undo goes back through each crossing and restart, on the same river and with its words" (
  river: Classic,
  steps: Steps,
) {
  var trip = Trip.resume(Attempt(river), []), route = List<Text>(), earlier = List<List<Text>>()
  var added = List<Text>()
  for step in steps {
    word = sim.one_of(trip.attempt.game.choices())
    match step {
      :load => _ = trip.attempt.load_word(word)
      :carry => if trip.attempt.load_word(word) and trip.row() == :landed {
        earlier.push(route)
        route.push(word)
      }
      :undo => {
        trip.undo()
        if earlier.pop() is some(last) { route = last }
        expect trip.attempt.game.boat.is_empty()
      }
      :restart => {
        trip.restart()
        earlier.push(route)
        route = []
      }
      :add_word => {
        before = copy trip.attempt.game
        added.push(word.bytes.reversed().utf8_lossy())
        trip.attempt.widen(added)
        expect trip.attempt.game.boat == before.boat and trip.attempt.game.here == before.here
      }
    }

    expect added.all(it => trip.attempt.game.puzzle.words.has(it))
    expect trip.attempt.river == :classic(river) and trip.attempt.game.route == route
    expect trip.history.can_undo() == not earlier.is_empty()
  }

  // What's saved of a trip brings all of it back.
  start = Attempt.open(:classic(river), added) else panic("it can't be crossed")
  expect start.par == trip.attempt.par
  expect Trip.resume(start, route).attempt.game.route == route
}

// Generated steps never get near the limit, so these go up to it and past it.
test "Undo remembers the last 1,000 steps, whether they were replayed, rowed or restarts" {
  set_time_limit(120s)
  (replayed, steps) = each((0, 1000), (1000, 1000), (600, 1001), (1200, 1200), (100, 1200))
  var route = List.filled(replayed, Text("FLOWS"))
  var earlier = List.filled_by(replayed, size => route[..size].list())
  var trip = Trip.resume(Attempt(:wolfs_ford), route)
  for step in replayed..steps {
    earlier.push(route)
    if step % 300 == 299 {
      trip.restart()
      route = []
    } else {
      expect trip.attempt.load_word("FLOWS") and trip.row() == :landed
      route.push("FLOWS")
    }
  }

  for last in reverse earlier[steps - 1000..] {
    expect trip.history.can_undo()
    trip.undo()
    expect trip.attempt.game.route == last
  }

  expect not trip.history.can_undo()
}
