import ./plan { Entries, Plan }
import ./solver { solve }

pub fn plan_of(letters: Str, seats: Int, troubles: Str) -> Plan {
  Plan.read(Entries { letters, seats, troubles: troubles.words().map(word => Text(word)) })
}

pub fn launched(letters: Str, seats: Int, troubles: Str) -> Attempt {
  Attempt.open(River.of(plan_of(letters, seats, troubles)), [])
    else panic("{letters} can't be crossed")
}

test "a plan is launched with its letters in the order typed, and with its true par" {
  attempt = launched("secret letter", 4, "EEL")
  expect attempt.river.title() == "SECRET LETTER" and attempt.par == 17
  expect attempt.game.puzzle.cargo == "SECRETLETTER".bytes
}

test "an own river is solved when it's opened" {
  opened = Attempt.open(:own(plan_of("SECRET LETTER", 4, "EEL")), [])
  expect opened.map(attempt => attempt.par) == 17
  expect Attempt.open(:own(plan_of("LITTLE BEETLE", 5, "EEL")), []) is none
}

test "the same letters in any order, with the same seats and troubles, are the same river" {
  name = launched("FARM GHOSTIES", 5, "FOG FIRE").river.name()
  expect name == "AEFGHIMORSST/5/FIRE,FOG"
  expect launched("ghostiesfarm", 5, "FIRE FOG").river.name() == name
  for (letters, seats, troubles) in [
    ("FARM GHOSTIES", 4, "FIRE FOG"),
    ("FARM GHOSTIES", 5, "FIRE"),
    ("FARM GHOSTIES", 5, "FIRE FOG RAT"),
    ("FARM GHOSTIEE", 5, "FIRE FOG"),
  ] {
    expect launched(letters, seats, troubles).river.name() != name
  }
}

test "each of the twelve is known by its letters, seats and troubles" {
  for classic in Classic.all {
    letters = classic.cargo.bytes.reversed().utf8_lossy()
    troubles = classic.troubles.map(trouble => trouble.word).join(" ")
    expect launched(letters, classic.seats, troubles).river == :classic(classic)
    expect Classic.matching(plan_of(letters, 9 - classic.seats, troubles)) is none
  }

  expect Classic.matching(plan_of("FLOWER BASKET", 5, "WOLF RAT")) is none
}

test "par falls if an added word opens a shorter way, and is then what the solver finds" {
  set_time_limit(120s)
  (river, word, before, after) = each(
    (River.classic(:honey_mouth), "EL", 11, 9),
    (River.classic(:honey_mouth), "EE", 11, 11),
    (River.classic(:last_crossing), "CE", 9, 7),
    (River.classic(:candle_brook), "RE", 9, 9),
    (River.own(plan_of("SECRET LETTER", 4, "EEL")), "TT", 17, 13),
    (River.own(plan_of("SECRET LETTER", 4, "EEL")), "RE", 17, 11),
  )
  var attempt = Attempt.open(river, []) else panic("it can't be crossed")
  expect attempt.par == before
  attempt.widen([word])
  expect attempt.par == after and Attempt.open(river, [word]) == attempt
  expect solve(attempt.game.puzzle, attempt.game.position).map(route => route.size) == after
}
