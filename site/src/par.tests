import ./rivers { Classic }
import ./trouble { Trouble }

fn par(cargo: Str, seats: Int, troubles: [Trouble]) -> Int? {
  puzzle = Puzzle(cargo.bytes.list(), seats, troubles)
  if puzzle.seats > shortest_word { par_of(puzzle) } else { panic("there are too few seats") }
}

test "the twelve rivers' pars are worked out as they're written" {
  set_time_limit(120s)
  for river in Classic.all {
    expect par(river.cargo.replace(" ", ""), river.seats, river.troubles) == river.par
  }
}

test "par depends on the seats and the troubles" {
  expect par("SECRETLETTER", 4, [:eel]) == 17 and par("SECRETLETTER", 5, [:eel]) == 9
  expect par("EERIEICICLES", 5, [:ice]) == 9 and par("EERIEICICLES", 5, [:eel]) == 7
  expect par("MODERNPLAITS", 5, [:rat, :storm]) == 7
}

test "a puzzle that can't be won has no par" {
  expect par("EERIEICICLES", 5, [:eel, :ice]) is none
  expect par("SUMMERBREEZE", each(4, 5), [:bees]) is none
  expect par("LITTLEBEETLE", 5, [:eel]) is none

  // No word here has a Q.
  expect par("IGETRPOQASNL", 5, [:goat]) is none
}

test "there's no limit on par" { expect par("NVXEZEZZXLLX", 4, [:eel]) == 57 }
