// The twelve puzzles. Solving them all would hold up the page, so each one's par is written here,
// and rivers.tests checks it against the solver.
import ./puzzle { Puzzle }
import ./trouble { Trouble }

pub table River | title: Str      | cargo: Str      | seats: Int | par: Int | troubles: List<Trouble> {
  wolfs_ford    | "Wolf’s Ford"   | "FLOWER BASKET" | 5          | 7        | [:wolf]
  tinder_creek  | "Tinder Creek"  | "FIREWOOD LOGS" | 5          | 7        | [:wolf, :fire]
  clover_reach  | "Clover Reach"  | "ORANGE SORBET" | 5          | 7        | [:goat, :bees]
  shiver_water  | "Shiver Water"  | "MOTHERS GRAVY" | 5          | 7        | [:ghost, :storm, :goat]
  rookery_bend  | "Rookery Bend"  | "COWBOY CARPET" | 5          | 7        | [:bear, :crow, :rat]
  misty_narrows | "Misty Narrows" | "GOTHIC WAFFLE" | 5          | 7        | [:wolf, :fog, :ice, :goat]
  candle_brook  | "Candle Brook"  | "NIGHT FLOWERS" | 4          | 9        | [:wolf, :fire, :ghost]
  bilge_channel | "Bilge Channel" | "PIRATE BARREL" | 5          | 7        | [:rat, :eel, :bear]
  thunder_sound | "Thunder Sound" | "FOREIGN STAMP" | 4          | 9        | [:storm, :fog, :rat, :fire]
  bedlam_rapids | "Bedlam Rapids" | "FRIED COWBELL" | 5          | 7        | [:wolf, :fire, :crow, :ice, :eel]
  honey_mouth   | "Honey Mouth"   | "MARBLE CHEESE" | 4          | 11       | [:bees, :bear, :eel]
  last_crossing | "Last Crossing" | "COFFEE WILLOW" | 5          | 9        | [:wolf, :ice, :eel]
}

pub fn River.puzzle(self) -> Puzzle {
  claim @describes(result)

  Puzzle(@cargo.bytes.filter(letter => letter != ' '), @seats, @troubles)
}

// A puzzle's words follow from its cargo and its seats.
pub spec fn River.describes(self, puzzle: Puzzle) -> Bool {
  puzzle.cargo == @cargo.bytes.filter(letter => letter != ' ')
    and puzzle.seats == @seats
    and puzzle.troubles == @troubles
}

// The cargo is two words, and each has a row of its own on the bank.
pub fn River.first_row_size(self) -> Int { @cargo.cut(' ').0.size }

pub fn River.number(self) -> Int { Int(self) + 1 }

// The last river leads round to the first.
pub fn River.next(self) -> River { River.all[@number() % River.all.size] }
