import ./solver { solve }
import ./trouble { brewing }

// A way to win Wolf's Ford, which other files' tests play.
pub const par_route = "AFT AT ABETS AS ALOES SO WORKS"

pub fn par_route_to(crossings: Int) -> Text { par_route.words().list()[..crossings].join(" ") }

test "par is the fewest crossings possible" {
  set_time_limit(120s)
  for river in Classic.all {
    puzzle = river.puzzle()
    expect solve(puzzle, puzzle.start()).map(route => route.size) == river.par
  }
}

test "every posted trouble is one that the cargo can spell" {
  for river in Classic.all {
    expect brewing(river.troubles, river.cargo) == river.troubles
  }
}

test "every trouble is posted somewhere" {
  for trouble in Trouble.all { expect Classic.all.any(river => river.troubles.has(trouble)) }
}

test "each river leads to the next, and the last to the first" {
  expect Classic.all.map(river => river.next()) == Classic.all[1..] + [Classic.wolfs_ford]
}
