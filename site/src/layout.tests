import ./puzzle { Puzzle }
import ./rivers { Classic, River }

const tile_size = 54

fn expect_tidy(layout: Layout) {
  points = layout.spots.map(spot => spot.at) + layout.gaps.map(gap => gap.at)
  for i, a in points {
    expect tile_size / 2 <= a.x <= width - tile_size / 2 and a.y <= height - tile_size / 2
    for b in points[..i] {
      expect (a.x - b.x).abs() >= tile_size or (a.y - b.y).abs() >= tile_size
    }
  }
}

test "no tile ever covers another or leaves the picture" (river: Classic, picks: List<u16>) {
  expect_tidy_play(Game(river.puzzle()), River.classic(river).first_row_size(), picks)
}

test "nor does one on a river of my own, whose rows may have four to eight" (picks: List<u16>) {
  puzzle = Puzzle("FARMGHOSTIES".bytes.list(), 5, [:fire, :fog, :ghost, :rat, :storm])
  expect_tidy_play(Game(puzzle), each(4..=8), picks)
}

fn expect_tidy_play(take game: Game, first_row_size: Int, picks: [u16]) {
  for pick in picks {
    words = game.choices()
    expect game.load_word(words[Int(pick) % words.size])
    expect_tidy(arrange(game, :moored, first_row_size))
    cargo = copy game.boat
    phase: Phase = if game.row() is :trouble(troubles) {
      :adrift(troubles)
    } else {
      :crossing(cargo)
    }

    expect_tidy(arrange(game, phase, first_row_size))
    if game.is_won() { return }
  }
}

test "in a mishap, the tiles that make the trouble spell it from left to right" {
  var game = Game(Classic.wolfs_ford.puzzle())
  expect game.load_word("BAKER")
  spots = arrange(game, :adrift([:wolf]), 6).spots
  tiles = [0, 1, 2, 3, 4, 5, 6, 7, 8, 9, 10, 11].filter(tile => spots[tile].pose == :troubling)
  expect tiles.sorted_by(tile => spots[tile].at.x).map(tile => game.puzzle.cargo[tile])
    == "WOLF".bytes
}
