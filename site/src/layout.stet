// Where everything stands in the picture. The far bank is at the top, and the near one below.
import ./game { Game, Tile }
import ./plot { Plot }
import ./puzzle { Side, letter_count }
import ./trouble { Trouble }

pub const width = 600
pub const height = 770
pub const middle = width / 2

// The distance from one tile's center to the next.
pub const pitch = 62

// A game changes as soon as the boat sets off, so while `crossing` it has already landed its cargo.
// A mishap never changes the game, so while `adrift` the boat is still loaded.
pub type Phase = moored | crossing(cargo: List<Tile>) | adrift(troubles: List<Trouble>)

pub type Pose = resting | aboard | loitering | plotting | troubling | fleeing

pub data Point { x: Int, y: Int }
pub data Spot { at: Point, pose: Pose }

// A letter that a plot still lacks.
pub data Gap { at: Point, letter: u8 }

// `hollows` mark the tiles' places on the ferryman's bank.
pub data Layout { boat: Point, spots: List<Spot>, gaps: List<Gap> = [], hollows: List<Point> = [] }

// Each bank has two rows of tiles, and the boat ties up beside it.
table Bank | back_row: Int | front_row: Int | mooring: Point {
  near     | 650           | 722            | Point { x: 285, y: 535 }
  far      | 170           | 242            | Point { x: 315, y: 385 }
}

table bank_on(side: Side) -> Bank {
  :near => :near
  :far  => :far
}

// `first_row_size` is the length of the cargo's first word, which the tiles spell when at rest.
pub fn arrange(game: Game, phase: Phase, first_row_size: Int) -> Layout {
  (here, there) = (bank_on(game.side()), bank_on(game.side().other))
  boat = if phase is :adrift(_) {
    most_of_the_way(here.mooring, there.mooring)
  } else {
    here.mooring
  }

  var layout = Layout { boat, spots: List.filled(letter_count, Spot { at: boat, pose: :aboard }) }

  layout.rest(game.here, here, first_row_size, :resting)
  layout.rest(game.there, there, first_row_size, :loitering)
  if plot.nearest(game.puzzle, game.there) is some(scheme) {
    layout.conspire(game.there, there, scheme)
  }

  if phase is not :adrift(_) {
    layout.hollows = List.filled_by(letter_count, tile => home(tile, here, first_row_size))
  }

  match phase {
    :moored => layout.seat(game.boat, game.puzzle.seats)
    :crossing(cargo) => layout.seat(cargo, game.puzzle.seats)
    :adrift(troubles) => {
      layout.seat(game.boat, game.puzzle.seats)
      layout.erupt(game.here, here, Plot.of(game.puzzle, game.here, troubles[0]))
    }
  }

  layout
}

// Where a seat is, measured from the boat's center. The ferryman stands to the left of them all.
pub fn seat_offset(seat: Int, seats: Int) -> Point {
  Point { x: in_row(seat, seats) - middle + 28, y: -24 }
}

// Where a trouble stands when it appears, which is on top of its word.
pub fn stage(side: Side) -> Point { Point { x: middle, y: bank_on(side).front_row - 28 } }

fn in_row(index: Int, count: Int) -> Int { middle + (2 * index + 1 - count) * pitch / 2 }

fn most_of_the_way(from: Point, to: Point) -> Point {
  Point { x: (from.x + 3 * to.x) / 4, y: (from.y + 3 * to.y) / 4 }
}

// At rest, each tile has a place of its own, so the whole cargo spells its name on either bank.
fn home(tile: Int, bank: Bank, first_row_size: Int) -> Point {
  if tile < first_row_size {
    return Point { x: in_row(tile, first_row_size), y: bank.back_row }
  }

  Point { x: in_row(tile - first_row_size, letter_count - first_row_size), y: bank.front_row }
}

fn Layout.rest(edit self, tiles: [Tile], bank: Bank, first_row_size: Int, pose: Pose) {
  for tile in tiles {
    @spots[tile] = Spot { at: home(tile, bank, first_row_size), pose }
  }
}

fn Layout.seat(edit self, tiles: [Tile], seats: Int) {
  for seat, tile in tiles {
    offset = seat_offset(seat, seats)
    @spots[tile] = Spot {
      at: Point { x: @boat.x + offset.x, y: @boat.y + offset.y },
      pose: :aboard,
    }
  }
}

// The plotters take the front row, and the rest of the bank looks on from behind.
fn Layout.conspire(edit self, tiles: [Tile], bank: Bank, scheme: Plot) {
  @line_up(scheme, bank, :plotting)
  others = onlookers(tiles, scheme)
  for i, tile in others {
    @spots[tile] = Spot {
      at: Point { x: in_row(i, others.size), y: bank.back_row },
      pose: :loitering,
    }
  }
}

// The rest of the bank backs away to both sides, which leaves the middle to the trouble.
fn Layout.erupt(edit self, tiles: [Tile], bank: Bank, scheme: Plot) {
  @line_up(scheme, bank, :troubling)
  refuges = [
    (146, bank.back_row),
    (208, bank.back_row),
    (196, bank.front_row),
    (258, bank.front_row),
  ]
  for i, tile in onlookers(tiles, scheme) {
    (distance, y) = refuges[i / 2]
    x = if i % 2 == 0 { middle - distance } else { middle + distance }
    @spots[tile] = Spot { at: Point { x, y }, pose: :fleeing }
  }
}

fn Layout.line_up(edit self, scheme: Plot, bank: Bank, pose: Pose) {
  for i, slot in scheme.slots {
    at = Point { x: in_row(i, scheme.slots.size), y: bank.front_row }
    match slot {
      some(tile) => @spots[tile] = Spot { at, pose }
      none => @gaps.push(Gap { at, letter: scheme.trouble.word[i] })
    }
  }
}

fn onlookers(tiles: [Tile], scheme: Plot) -> List<Tile> {
  tiles.sorted().filter(tile => not scheme.slots.has(tile))
}
