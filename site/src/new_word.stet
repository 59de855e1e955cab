// The rules for a word that the player wants to add to a river.
import ./attempt { Attempt }
import ./puzzle { Puzzle, needs_over }
import ./spelling { about_stray, can_spell, first_stray, shortest_word }

pub type Objection =
  | not_a_letter(Char)
  | too_short
  | too_long(seats: Int)
  | unspellable(word: Text)
  | taken(word: Text)
  | shortens_par(word: Text)

// Adds what was typed to the attempt's words, and returns it as a word.
pub fn accept(edit attempt: Attempt, typed: Str) -> Text fails Objection {
  spec before = old attempt
  claim attempt.par == before.par
  claim if fails {
    identical(attempt, before)
  } else {
    attempt.game.puzzle.added == before.game.puzzle.added + [result]
  }

  claim if read(before.game.puzzle, typed) returns word {
    wider = before.river.puzzle(before.game.puzzle.added + [word])
    succeeds == needs_over(wider, wider.start(), before.par - 1)
  }

  claim if succeeds {
    read(before.game.puzzle, typed) returns word and result == word
  }

  word = read(attempt.game.puzzle, typed)
  if not attempt.widen_unless_shorter(word) { fail Objection.shortens_par(word) }
  word
}

// Checks what was typed by every rule but that of par.
fn read(puzzle: Puzzle, typed: Str) -> Text fails Objection {
  spec letters = typed.trim().bytes.upper_ascii()
  claim succeeds
    == ((every letter in letters { letter is 'A'..='Z' })
      and 2 <= letters.size <= puzzle.seats
      and (every letter: u8 { letters.count_of(letter) <= puzzle.cargo.count_of(letter) })
      and not any word in puzzle.words { word.bytes == letters })
  claim if succeeds { result.bytes == letters }

  word = typed.trim().upper_ascii()
  if word.bytes.any(letter => letter is not 'A'..='Z') {
    fail Objection.not_a_letter(first_stray(word))
  }

  if word.size < shortest_word { fail Objection.too_short }
  if word.size > puzzle.seats { fail Objection.too_long(puzzle.seats) }
  if not can_spell(puzzle.cargo, word) { fail Objection.unspellable(word) }
  if puzzle.words.has(word) { fail Objection.taken(word) }
  word
}

pub fn Objection.reason(self) -> Text {
  match self {
    :not_a_letter(character) => about_stray(character)
    :too_short => "That’s too short. A word needs at least {shortest_word} letters."
    :too_long(seats) => "That doesn’t fit the boat, which has {seats} seats."
    :unspellable(word) => "{word} can’t be spelled from this river’s letters."
    :taken(word) => "{word} is a word on this river already."
    :shortens_par(word) => "{word} would shorten par on this river."
  }
}
