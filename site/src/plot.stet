// An unattended bank is always working on something: it lines up as much of a trouble as it can.
import ./game { Tile }
import ./puzzle { Puzzle }
import ./trouble { Trouble }

// Each letter of the trouble has a slot, which holds a tile if the bank has one for it.
pub data Plot { trouble: Trouble, slots: List<Tile?> }

pub fn Plot.of(puzzle: Puzzle, bank: [Tile], trouble: Trouble) -> Plot {
  var slots = List<Tile?>()
  for letter in trouble.word.bytes {
    slots.push(
      bank.sorted().first_where(tile => puzzle.cargo[tile] == letter and not slots.has(tile))
    )
  }

  Plot { trouble, slots }
}

pub fn Plot.missing(self) -> Int { @slots.count(slot => slot is none) }

// Returns the posted trouble that's nearest to complete. One letter alone doesn't make a plot.
pub fn nearest(puzzle: Puzzle, bank: [Tile]) -> Plot? {
  puzzle.troubles
    .map(trouble => Plot.of(puzzle, bank, trouble))
    .filter(plot => plot.slots.size - plot.missing() >= 2)
    .min_by(plot => plot.missing())
}
