// A player's plan for a river, and the rules that the form, a link and a save are all read by.
import json { Json }
import ./puzzle { Cargo, letter_count }
import ./spelling { about_stray, can_spell, first_stray }
import ./trouble { Trouble, alphabetical, brewing, holds_all }

pub const fewest_seats = 4
pub const most_seats = 5
pub const most_troubles = 5
const shortest_row = 4

type Seats = Int where fewest_seats <= it <= most_seats
type RowSize = Int where shortest_row <= it <= letter_count - shortest_row

// A river as someone wrote it down, which may be wrong in any way.
pub data Entries { letters: Text = "", seats: Int = 0, troubles: List<Text> = [] }
pub Entries is Json

pub type Fault =
  | not_a_letter(Char)
  | wrong_count(letters: Int)
  | wrong_seats
  | spells_no_trouble
  | unknown_trouble(word: Text)
  | unspellable(Trouble)
  | no_trouble
  | too_many_troubles(picked: Int)

pub type Plan {
  pub readonly cargo: Cargo,
  pub readonly first_row_size: RowSize,
  pub readonly seats: Seats,
  pub readonly troubles: List<Trouble>,
}
  claim every letter in @cargo { letter is 'A'..='Z' }
  claim 1 <= @troubles.size <= most_troubles
  claim every trouble in @troubles { holds_all(@cargo, trouble) }

pub fn Plan.read(entries: Entries) -> Plan fails Fault {
  claim if succeeds {
    result.cargo == letters_in(entries.letters) and result.seats == entries.seats
  }

  claim if succeeds {
    every trouble: Trouble {
      result.troubles.has(trouble)
        == any word in entries.troubles { trouble.word.equals_no_case_ascii(word) }
    }
  }

  letters = letters_in(entries.letters)
  if letters.any(letter => letter is not 'A'..='Z') {
    fail Fault.not_a_letter(first_stray(letters.utf8_lossy()))
  }

  cargo = Cargo.of(letters) else fail Fault.wrong_count(letters.size)
  seats = Seats.of(entries.seats) else fail Fault.wrong_seats
  if offered(entries.letters).is_empty() { fail Fault.spells_no_trouble }

  var picked = List<Trouble>()
  for at, word in entries.troubles {
    invariant every trouble in picked { holds_all(cargo, trouble) }
    invariant every trouble: Trouble {
      picked.has(trouble)
        == any i in 0..at { trouble.word.equals_no_case_ascii(entries.troubles[i]) }
    }

    trouble = Trouble.all.first_where(it => it.word.equals_no_case_ascii(word))
      else fail Fault.unknown_trouble(word)
    prove every other: Trouble { other.word.equals_no_case_ascii(word) == (other == trouble) }
    if not can_spell(cargo, trouble.word) { fail Fault.unspellable(trouble) }
    picked.push(trouble)
  }

  troubles = alphabetical(picked)
  if troubles.is_empty() { fail Fault.no_trouble }
  if troubles.size > most_troubles { fail Fault.too_many_troubles(troubles.size) }
  Plan { cargo, first_row_size: first_row_in(entries.letters), seats, troubles }
}

// The troubles that what's been typed can spell.
pub fn offered(typed: Str) -> List<Trouble> {
  alphabetical(brewing(Trouble.all, letters_in(typed)))
}

fn letters_in(typed: Str) -> List<u8> { typed.bytes.upper_ascii().filter(letter => letter != ' ') }

fn first_row_in(typed: Str) -> RowSize {
  if typed.words().list() is [first, _] and RowSize.of(first.size) is some(size) { return size }
  letter_count / 2
}

pub fn Plan.title(self) -> Text {
  (@cargo[..@first_row_size] + [' '] + @cargo[@first_row_size..]).utf8_lossy()
}

pub fn Plan.entries(self) -> Entries {
  Entries { letters: @title(), seats: @seats, troubles: @troubles.map(it => Text(it.word)) }
}

// A link and a save both hold a plan's entries, which can't be read as any other river.
pub proof fn reads_back(plan: Plan) {
  claim if Plan.read(plan.entries()) returns copied {
    copied.cargo == plan.cargo
      and copied.seats == plan.seats
      and every trouble: Trouble { copied.troubles.has(trouble) == plan.troubles.has(trouble) }
  }

  (first, second) = (plan.cargo[..plan.first_row_size], plan.cargo[plan.first_row_size..])
  prove plan.title().bytes == first + [' '] + second by { utf8_ascii(first + [' '] + second) }
  prove plan.title().bytes.upper_ascii() == first + [' '] + second
  prove first.filter(letter => letter != ' ') == first
  prove second.filter(letter => letter != ' ') == second
  prove letters_in(plan.title()) == plan.cargo
  prove every a: Trouble {
    every b: Trouble { a.word.equals_no_case_ascii(b.word) == (a == b) }
  }
}

pub fn Fault.reason(self) -> Text {
  match self {
    :not_a_letter(character) => about_stray(character)
    :wrong_count(letters) => "A river needs {letter_count} letters, and this has {letters}."
    :wrong_seats => "The boat needs {fewest_seats} seats or {most_seats}."
    :spells_no_trouble => "These letters can’t spell any trouble."
    :unknown_trouble(word) => "“{word}” isn’t one of the twelve troubles."
    :unspellable(trouble) => "These letters can’t spell {trouble.word}."
    :no_trouble => "A river needs at least one trouble."
    :too_many_troubles(picked) =>
      "A river can have up to {most_troubles} troubles, and this has {picked}."
  }
}
