import ./rivers { River }

// The tiles are numbered along the cargo: F0 I1 R2 E3 W4 O5 O6 D7 L8 O9 G10 S11.
fn firewood() -> Puzzle { River.tinder_creek.puzzle() }

test "a bank works on the trouble that lacks the fewest letters" {
  expect nearest(firewood(), [3, 0, 1, 5]) == Plot { trouble: :fire, slots: [0, 1, none, 3] }
  expect nearest(firewood(), [8, 9, 4, 5]) == Plot { trouble: :wolf, slots: [4, 5, 8, none] }
}

expect nearest(firewood(), [0, 7, 10]) is none
expect nearest(firewood(), []) is none

test "one tile can't fill two slots" {
  // The tiles are O0 R1 A2 N3 G4 E5 S6 O7 R8 B9 E10 T11.
  sorbet = River.clover_reach.puzzle()
  expect Plot.of(sorbet, [9, 5, 6], :bees).slots == [9, 5, none, 6]
  expect Plot.of(sorbet, [9, 10, 5, 6], :bees).missing() == 0
}
