import ./rivers { Classic }

// The tiles are numbered along the cargo: F0 I1 R2 E3 W4 O5 O6 D7 L8 O9 G10 S11.
fn firewood() -> Puzzle { Classic.tinder_creek.puzzle() }

test "a bank works on the trouble that lacks the fewest letters" {
  expect nearest(firewood(), [3, 0, 1, 5]) == Plot { trouble: :fire, slots: [0, 1, none, 3] }
  expect nearest(firewood(), [8, 9, 4, 5]) == Plot { trouble: :wolf, slots: [4, 5, 8, none] }
}

expect nearest(firewood(), [0, 7, 10]) is none
expect nearest(firewood(), []) is none

test "one tile can't fill two slots" {
  // The tiles are O0 R1 A2 N3 G4 E5 S6 O7 R8 B9 E10 T11.
  sorbet = Classic.clover_reach.puzzle()
  expect Plot.of(sorbet, [9, 5, 6], :bees).slots == [9, 5, none, 6]
  expect Plot.of(sorbet, [9, 10, 5, 6], :bees).missing() == 0
}

test "whatever a bank holds, a plot lacks just the letters that the bank is short of" {
  set_time_limit(120s)
  puzzle = Classic.all[each(0..Classic.all.size)].puzzle()
  for members in 0..4096 {
    bank: List<Tile> = [0, 1, 2, 3, 4, 5, 6, 7, 8, 9, 10, 11]
    held = bank.filter(tile => (members >> tile) % 2 == 1)
    for trouble in puzzle.troubles {
      plot = Plot.of(puzzle, held, trouble)
      var spare = copy held, lacking = 0
      expect plot.slots.size == trouble.word.size
      for i, letter in trouble.word.bytes {
        if plot.slots[i] is some(tile) {
          expect puzzle.cargo[tile] == letter and spare.has(tile)
          spare.retain(other => other != tile)
        } else {
          expect spare.all(tile => puzzle.cargo[tile] != letter)
          lacking += 1
        }
      }

      expect plot.missing() == lacking
    }
  }
}
