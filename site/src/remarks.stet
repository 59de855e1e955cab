// What the page says about the state of play.
import ./game { Game, Tile, letters_of }
import ./layout { Phase }
import ./puzzle { Side }
import ./spelling { shortest_word }
import ./trouble { Trouble }

pub type Notice =
  | refused
  | boat_full
  | out_of_reach(letter: u8)
  | no_such_letter(letter: u8)
  | hint(word: Text, fewest: Int)

pub const impassable = "This river can’t be crossed."

pub fn remark(game: Game, phase: Phase, is_under_way: Bool, notice: Notice?) -> Text {
  if notice is some(answer) { return explain(game, answer) }
  match phase {
    :moored => prompt(game)
    :crossing(cargo) => rowing(game, cargo, game.side())
    :adrift(_) if is_under_way => rowing(game, game.boat, game.side().other)
    :adrift(troubles) => mishap(troubles)
  }
}

fn prompt(game: Game) -> Text {
  if game.is_won() { return "All twelve letters are safely across." }
  if game.word() is some(word) { return "{word} is a word. Is what’s left behind safe?" }
  if not game.boat.is_empty() { return "{spelled(game, game.boat)} isn’t a word so far." }
  if game.side() == :far {
    return "He can’t row back empty. Load a word for the return trip."
  }

  "Tap or type a word of up to {game.puzzle.seats} letters to load the boat."
}

fn rowing(game: Game, cargo: [Tile], to: Side) -> Text {
  "Rowing {spelled(game, cargo)} to the {to.name} bank…"
}

fn explain(game: Game, notice: Notice) -> Text {
  match notice {
    :refused if game.boat.size < shortest_word =>
      "The boat won’t go without a word of at least {shortest_word} letters."
    :refused => "{spelled(game, game.boat)} isn’t in the ferryman’s word list."
    :boat_full => "The boat has only {game.puzzle.seats} seats."
    :no_such_letter(letter) => "There’s no {Char(letter)} to load on this bank."
    :hint(word, fewest) => "You can finish in {fewest}. Try {word.size} letters, starting with {Char(word[0])}, or ask again to load them."
    :out_of_reach(letter) => "That {Char(letter)} is on the other bank."
  }
}

fn mishap(troubles: [Trouble]) -> Text {
  told = "You left {troubles[0].word} alone! {troubles[0].story}"
  others = troubles[1..].map(trouble => trouble.word)
  if others.is_empty() { told } else { "{told} You left {listed(others)} there too." }
}

fn listed(words: [Str]) -> Text {
  last = words.size - 1
  if last == 0 { "{words[0]}" } else { "{words[..last].join(", ")} and {words[last]}" }
}

fn spelled(game: Game, tiles: [Tile]) -> Text { letters_of(game.puzzle, tiles).utf8_lossy() }
