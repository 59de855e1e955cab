// Draws a river at random.
import random { Rng }
import ./par { is_impassable, par_of }
import ./plan { Entries, Plan, fewest_seats, most_seats, offered }
import ./progress { Progress }
import ./puzzle { Puzzle }
import ./rivers { Classic, name_of }
import ./spelling { dictionary }

// More would seldom leave a way across.
const most_drawn_troubles = 3

// Returns a river that isn't on the chart, that can be crossed, and that has a mishap in store.
pub fn draw(seed: Int, progress: Progress) -> Plan {
  spec drawn = Puzzle(result.cargo, result.seats, result.troubles)
  claim progress.find(name_of(result)) is none and Classic.matching(result) is none
  claim not is_impassable(drawn)
  claim any word in drawn.words { drawn.cross(drawn.start(), word) is none }

  var rng = random.new(seed)
  words = dictionary()
  loop {
    plan = Plan.read(draw_entries(edit rng, words)) catch _ { continue }
    if progress.find(name_of(plan)) is not none or Classic.matching(plan) is not none { continue }

    // The cargo can spell each of its words, so only a trouble can stop one at the start.
    puzzle = Puzzle(plan.cargo, plan.seats, plan.troubles)
    has_mishap = puzzle.words.any(word => puzzle.cross(puzzle.start(), word) is none)
    if has_mishap and par_of(puzzle) is not none { return plan }
  }
}

// Letters that come from words are likely to make others, and give a name that can be said.
fn draw_entries(edit rng: Rng, words: [Text]) -> Entries {
  parts = [5, 3, 4].map(size => {
    rng.choice(words.filter(word => word.size == size)) else panic("no word has {size} letters")
  })

  letters = "{parts[0]} {parts[1]}{parts[2]}"
  choices = offered(letters)
  troubles = rng.sample(choices, min(choices.size, 1 + rng.below(most_drawn_troubles)))
  Entries {
    letters,
    seats: fewest_seats + rng.below(most_seats - fewest_seats + 1),
    troubles: troubles.map(trouble => Text(trouble.word)),
  }
}
