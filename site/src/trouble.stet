// The things that an unattended bank can turn itself into.
import ./spelling { can_spell }

pub table Trouble | word: Str | story: Str {
  wolf            | "WOLF"    | "A wolf gets up, howls at the moon, and sends the other letters running."
  fire            | "FIRE"    | "The grass goes up in flames, and the other letters are done to a crisp."
  goat            | "GOAT"    | "A goat trots up and butts everything in sight."
  bees            | "BEES"    | "A swarm pours out of its hive, and nobody can sit still."
  bear            | "BEAR"    | "A bear rears up and stamps the other letters flat."
  crow            | "CROW"    | "A crow swoops down, and the other letters are carried off."
  ghost           | "GHOST"   | "A ghost rises, and the other letters fade clean away."
  storm           | "STORM"   | "Thunder cracks, and the wind blows the other letters about."
  rat             | "RAT"     | "A rat scurries in and nibbles the other letters down to crumbs."
  fog             | "FOG"     | "Fog rolls in, and the other letters are lost in it."
  ice             | "ICE"     | "The bank freezes over, and the other letters freeze with it."
  eel             | "EEL"     | "An electric eel wriggles ashore and gives everyone a shock."
}

const by_word: List<Trouble> = Trouble.all.sorted_by(trouble => trouble.word)

// Returns each of these troubles once, in alphabetical order.
pub fn alphabetical(troubles: [Trouble]) -> List<Trouble> {
  claim every trouble: Trouble { result.has(trouble) == troubles.has(trouble) }

  by_word.filter(trouble => troubles.has(trouble))
}

// Returns the posted troubles that a bank with these letters would make if it were left alone.
pub fn brewing(posted: [Trouble], letters: [u8]) -> List<Trouble> {
  claim every trouble: Trouble {
    result.has(trouble) == (posted.has(trouble) and holds_all(letters, trouble))
  }

  posted.filter(trouble => can_spell(letters, trouble.word))
}

// Whether these letters include all of the trouble's, counting repeats.
pub spec fn holds_all(letters: [u8], trouble: Trouble) -> Bool {
  every letter: u8 {
    trouble.word.bytes.count_of(letter) <= letters.count_of(letter)
  }
}

// An empty bank is safe.
pub proof fn needs_a_letter(trouble: Trouble) {
  claim not holds_all([], trouble)

  prove trouble.word.bytes.count_of(trouble.word.bytes[0]) > 0
}
