import ./rivers { Classic, par_route }

// Loads the word's letters, and rows.
fn carry(edit game: Game, word: Str) -> Outcome {
  expect game.load_word(word)
  game.row()
}

fn shown(game: Game, tiles: [Tile]) -> Text { letters_of(game.puzzle, tiles).sorted().utf8_lossy() }

test "a whole game" {
  var game = Game(Classic.wolfs_ford.puzzle())
  for word in par_route.words() {
    expect not game.is_won()
    expect carry(edit game, word) == :landed
  }

  expect game.is_won() and shown(game, game.here) == "ABEEFKLORSTW"
  expect not game.load(0)
}

test "the boat takes only a listed word, spelled in order" {
  var game = Game(Classic.wolfs_ford.puzzle())
  expect carry(edit game, each("", "A", "FLWO", "FLOER")) == :not_a_word
  expect game.route.is_empty()
}

test "the ferryman can't come back empty" {
  var game = Game(Classic.wolfs_ford.puzzle())
  expect carry(edit game, "FLAKE") == :landed
  expect game.row() == :not_a_word and game.side() == :far
}

test "every trouble that's left behind is reported, and the boat stays loaded" {
  var game = Game(Classic.tinder_creek.puzzle())
  expect carry(edit game, "DOGS") == :trouble([:wolf, :fire])
  expect shown(game, game.boat) == "DGOS" and game.side() == :near
  expect carry(edit game, "LOGS") == :trouble([:fire])
}

test "the boat has only so many seats, and takes a tile only once" {
  var game = Game(Classic.candle_brook.puzzle())
  expect game.load(0) and not game.load(0)
  expect game.load(1) and game.load(2) and game.load(3) and not game.load(4)
  game.unload(1)
  expect game.boat == [0, 2, 3]
}
