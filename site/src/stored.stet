// What the browser has of the player's progress. Each river has a text of its own, so that a tab
// never writes a river that it hasn't changed.
import json
import ./progress { Progress, RiverSave }
import ./salvage { read_river }

pub type Stored {
  // Earlier versions saved every river in one text. It stands for each that has no text of its own.
  whole: Progress,
  // By their rivers' names.
  texts: Map<Text, Text>,
  pub readonly progress: Progress,
}

pub fn Stored.new(whole: Progress) -> Stored { Stored { whole, texts: Map(), progress: whole } }

// Takes in what the browser has now. A text that can't be read leaves its rivers as they were.
pub fn Stored.with_texts(self, whole: Progress?, river: Text?, texts: Map<Text, Text>) -> Stored {
  base = whole else @whole
  var saves = Map.of(base.names(), name => (copy name, base.save_of(name)))
  for name, text in texts {
    newer = if @texts.get(name) == text { none } else { read_river(name, text) }
    saves[name] = newer else @progress.save_of(name)
  }

  Stored { whole: base, texts, progress: Progress.of(river else base.river, saves) }
}

// The names of the rivers that have to be written, for the browser to have this progress.
pub fn Stored.changed_in(self, progress: Progress) -> List<Text> {
  claim every name: Text {
    result.has(name) == (progress.save_of(name) != @progress.save_of(name))
  }

  names = Set.of(progress.names() + @progress.names()).keys()
  names.filter(name => progress.save_of(name) != @progress.save_of(name))
}

// A removed river has no text, unless that would let an earlier version's save show through.
pub fn Stored.text_for(self, name: Str, save: RiverSave) -> Text? {
  if save == RiverSave {} and @whole.save_of(name) == save { none } else { json.encode(save) }
}
