// Spelling with a heap of letters, and the built-in list of words.

const word_file: [u8] = embed "words.txt"

pub const shortest_word = 2

// The words are in capitals, shortest first, and then in alphabetical order.
pub fn dictionary() -> List<Text> {
  // The quick search counts on this to know how few letters can come back.
  claim every word in result { word.size >= shortest_word }

  words = word_file.words().map(word => word.utf8_lossy())
  if words.any(word => word.size < shortest_word) { panic("words.txt has a word that's too short") }
  words
}

// The text has to be in capitals, and to have something besides them.
pub fn first_stray(text: Str) -> Char {
  for character in text.chars {
    if character is not 'A'..='Z' { return character }
  }

  panic("there are only letters")
}

pub fn about_stray(character: Char) -> Text {
  shown = if character == ' ' { "A space" } else { "“{character}”" }
  "{shown} isn’t a letter from A to Z."
}

// A letter that the word repeats has to be in the heap that many times.
pub fn can_spell(letters: [u8], word: [u8]) -> Bool {
  claim result == every letter: u8 { word.count_of(letter) <= letters.count_of(letter) }

  word.all(letter => copies(word, letter) <= copies(letters, letter))
}

fn copies(letters: [u8], letter: u8) -> Int {
  claim result == letters.count_of(letter)

  letters.count(other => other == letter)
}

// Returns what's left of the heap once the word has been taken out of it.
pub fn without(letters: [u8], word: [u8]) -> List<u8> {
  claim every letter: u8 {
    result.count_of(letter) == max(letters.count_of(letter) - word.count_of(letter), 0)
  }

  claim if can_spell(letters, word) { result.size == letters.size - word.size }

  var left = letters.list()
  for done, letter in word {
    invariant every other: u8 {
      left.count_of(other) == max(letters.count_of(other) - word[..done].count_of(other), 0)
    }

    invariant if can_spell(letters, word) { left.size == letters.size - done }

    // The word has this letter once more than it has been taken so far, so one is left to take.
    prove word[..done].count_of(letter) < word.count_of(letter) by {
      prove word == word[..done] + [letter] + word[done + 1..]
    }

    prove if can_spell(letters, word) { left.count_of(letter) > 0 }
    if left.find(letter) is some(at) { left.remove(at) }
  }

  left
}
