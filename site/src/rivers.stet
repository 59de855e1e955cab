// The twelve classic rivers, and the player's own.
import ./plan { Plan }
import ./puzzle { Puzzle }
import ./trouble { Trouble, alphabetical }

// Solving these would hold up the page, so each one's par is written here, and rivers.tests checks
// it against the solver.
pub table Classic | title: Str      | cargo: Str      | seats: Int | par: Int | troubles: List<Trouble> {
  wolfs_ford      | "Wolf’s Ford"   | "FLOWER BASKET" | 5          | 7        | [:wolf]
  tinder_creek    | "Tinder Creek"  | "FIREWOOD LOGS" | 5          | 7        | [:wolf, :fire]
  clover_reach    | "Clover Reach"  | "ORANGE SORBET" | 5          | 7        | [:goat, :bees]
  shiver_water    | "Shiver Water"  | "MOTHERS GRAVY" | 5          | 7        | [:ghost, :storm, :goat]
  rookery_bend    | "Rookery Bend"  | "COWBOY CARPET" | 5          | 7        | [:bear, :crow, :rat]
  misty_narrows   | "Misty Narrows" | "GOTHIC WAFFLE" | 5          | 7        | [:wolf, :fog, :ice, :goat]
  candle_brook    | "Candle Brook"  | "NIGHT FLOWERS" | 4          | 9        | [:wolf, :fire, :ghost]
  bilge_channel   | "Bilge Channel" | "PIRATE BARREL" | 5          | 7        | [:rat, :eel, :bear]
  thunder_sound   | "Thunder Sound" | "FOREIGN STAMP" | 4          | 9        | [:storm, :fog, :rat, :fire]
  bedlam_rapids   | "Bedlam Rapids" | "FRIED COWBELL" | 5          | 7        | [:wolf, :fire, :crow, :ice, :eel]
  honey_mouth     | "Honey Mouth"   | "MARBLE CHEESE" | 4          | 11       | [:bees, :bear, :eel]
  last_crossing   | "Last Crossing" | "COFFEE WILLOW" | 5          | 9        | [:wolf, :ice, :eel]
}

pub fn Classic.number(self) -> Int { Int(self) + 1 }

// The last river leads round to the first.
pub fn Classic.next(self) -> Classic { Classic.all[@number() % Classic.all.size] }

pub fn Classic.puzzle(self) -> Puzzle { River.classic(self).puzzle([]) }

// Returns the one of the twelve that's the same river as this plan.
pub fn Classic.matching(plan: Plan) -> Classic? {
  Classic.all.first_where(it => {
    signature(River.classic(it).cargo(), it.seats, it.troubles) == name_of(plan)
  })
}

pub type River = classic(Classic) | own(Plan)

pub fn River.of(plan: Plan) -> River {
  claim match result {
    :classic(classic) => Classic.matching(plan) == classic
    :own(own) => own == plan and Classic.matching(plan) is none
  }

  if Classic.matching(plan) is some(classic) { :classic(classic) } else { :own(plan) }
}

// What a river is saved under. Two rivers are the same just if they have the same name.
pub fn River.name(self) -> Text {
  match self {
    :classic(classic) => classic.name
    :own(plan) => name_of(plan)
  }
}

pub fn name_of(plan: Plan) -> Text { signature(plan.cargo, plan.seats, plan.troubles) }

fn signature(cargo: [u8], seats: Int, troubles: [Trouble]) -> Text {
  "{cargo.sorted().utf8_lossy()}/{seats}/{words_of(troubles)}"
}

fn words_of(troubles: [Trouble]) -> Text { alphabetical(troubles).map(it => it.word).join(",") }

// Rivers that differ are saved apart, so none shares another's game or best.
pub proof fn names_tell_rivers_apart(a: Plan, b: Plan) {
  claim Classic.from_name(name_of(a)) is none
  claim if name_of(a) == name_of(b) {
    is_permutation(a.cargo, b.cargo)
      and a.seats == b.seats
      and every trouble: Trouble { a.troubles.has(trouble) == b.troubles.has(trouble) }
  }

  name_has_parts(a)
  name_has_parts(b)
  prove every trouble: Trouble {
    words_of(a.troubles).bytes.parts(',').has(trouble.word.bytes) == a.troubles.has(trouble)
      and words_of(b.troubles).bytes.parts(',').has(trouble.word.bytes) == b.troubles.has(trouble)
  } by {
    words_come_apart(alphabetical(a.troubles), trouble)
    words_come_apart(alphabetical(b.troubles), trouble)
  }
}

// The letters and the seats always take the same room, so each part has its own place.
proof fn name_has_parts(plan: Plan) {
  spec name = name_of(plan).bytes
  claim name.size >= 15 and name[..12] == plan.cargo.sorted()
  claim name[13] == '0' + plan.seats and name[15..] == words_of(plan.troubles).bytes
}

// No trouble's word has a comma, so a list of them says which troubles it has.
proof fn words_come_apart(troubles: [Trouble], trouble: Trouble) {
  claim troubles.map(it => it.word).join(",").bytes.parts(',').has(trouble.word.bytes)
    == troubles.has(trouble)

  if troubles.size > 1 { words_come_apart(troubles[..troubles.size - 1], trouble) }
}

pub fn River.title(self) -> Text {
  match self {
    :classic(classic) => classic.title
    :own(plan) => plan.title()
  }
}

pub fn River.cargo(self) -> List<u8> {
  match self {
    :classic(classic) => classic.cargo.bytes.filter(letter => letter != ' ')
    :own(plan) => plan.cargo
  }
}

// The cargo stands in two rows on the bank.
pub fn River.first_row_size(self) -> Int {
  match self {
    :classic(classic) => classic.cargo.cut(' ').0.size
    :own(plan) => plan.first_row_size
  }
}

pub fn River.seats(self) -> Int {
  match self {
    :classic(classic) => classic.seats
    :own(plan) => plan.seats
  }
}

pub fn River.troubles(self) -> List<Trouble> {
  match self {
    :classic(classic) => classic.troubles
    :own(plan) => plan.troubles
  }
}

pub fn River.puzzle(self, added: [Text]) -> Puzzle {
  claim @describes(result) and result.added == added

  Puzzle(@cargo(), @seats(), @troubles(), added)
}

// A puzzle's words follow from its cargo, its seats and those that were added.
pub spec fn River.describes(self, puzzle: Puzzle) -> Bool {
  puzzle.cargo == @cargo() and puzzle.seats == @seats() and puzzle.troubles == @troubles()
}
