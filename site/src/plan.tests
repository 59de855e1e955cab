import random

fn read(letters: Str, seats: Int, troubles: Str) -> Plan {
  Plan.read(Entries { letters, seats, troubles: troubles.words().map(word => Text(word)) })
}

test "two groups of four to eight letters are the rows, and anything else is six and six" {
  for (typed, title) in [
    ("secret letter", "SECRET LETTER"),
    ("SECRETLETTER", "SECRET LETTER"),
    ("  Secr   etLetter ", "SECR ETLETTER"),
    ("secretle tter", "SECRETLE TTER"),
    ("sec retletter", "SECRET LETTER"),
    ("secretlet ter", "SECRET LETTER"),
    ("secr etle tter", "SECRET LETTER"),
    ("s e c r e t l e t t e r", "SECRET LETTER"),
  ] {
    expect read(typed, 4, "EEL").title() == title
  }
}

test "each wrong entry is refused for its own reason" {
  expect read("SECRET LETTERS", 4, "EEL") fails Fault.wrong_count(13)
  expect read("SECRET LETTE", 4, "EEL") fails Fault.wrong_count(11)
  expect read("", 4, "EEL") fails Fault.wrong_count(0)
  expect read("SECRET LÉTTER", 4, "EEL") fails Fault.not_a_letter('É')
  expect read("SECRET\tLETTER", 4, "EEL") fails Fault.not_a_letter('\t')
  expect read("SECRET-LETTER", 4, "EEL") fails Fault.not_a_letter('-')
  expect read("SECRET LETTER", each(3, 6, 0, -4), "EEL") fails Fault.wrong_seats
  expect read("SILVER DRAGON", 5, "") fails Fault.spells_no_trouble
  expect read("GOLDEN TICKET", 5, "") fails Fault.no_trouble
  expect read("SECRET LETTER", 4, "EEL WOLF") fails Fault.unspellable(:wolf)
  expect read("SECRET LETTER", 4, "EEL TREE") fails Fault.unknown_trouble("TREE")
  expect read("FARM GHOSTIES", 5, "FIRE FOG GHOST GOAT RAT STORM") fails Fault.too_many_troubles(6)
}

test "troubles come in any order or case, count once, and are posted alphabetically" {
  expect read("bright com ets", 5, "storm GHOST ice storm").troubles == [:ghost, :ice, :storm]
  expect read("FARM GHOSTIES", 5, "storm goat Ghost fog fire FIRE").troubles
    == [:fire, :fog, :ghost, :goat, :storm]
}

expect offered("EERIE ICICLES") == [:eel, :ice]
expect offered("farm ghosties") == [:fire, :fog, :ghost, :goat, :rat, :storm]
expect offered("SILVER DRAGON") == [] and offered("") == []

test "any letters that spell a trouble are taken, and a plan reads back from its entries" (
  seed: u32,
  trouble: Trouble,
  seats: Seats,
  first_row_size: RowSize,
) {
  var rng = random.new(seed), letters = trouble.word.bytes.list()
  while letters.size < 12 { letters.push('A' + u8(rng.below(26))) }
  rng.shuffle(edit letters)
  typed = "{letters[..first_row_size].utf8_lossy()} {letters[first_row_size..].utf8_lossy()}"
  posted = rng.sample(offered(typed), 1 + rng.below(min(offered(typed).size, 5)))

  plan = read(typed.lower_ascii(), seats, posted.map(it => it.name).join(" "))
  expect plan.title() == typed and plan.cargo == letters and plan.seats == seats
  expect plan.troubles.map(it => it.word) == posted.map(it => it.word).sorted()
  expect Plan.read(plan.entries()) == plan
}
