// What the browser has of the player's progress. Each river has a text of its own, so that a tab
// never writes a river that it hasn't changed.
import json
import ./progress { Progress }
import ./river_save { RiverSave, nothing_saved }
import ./salvage { read_river }

pub type Stored {
  // What an earlier version saved. It stands for each river that has no text of its own.
  old_save: Progress,
  // By their rivers' names.
  texts: Map<Text, Text>,
  pub readonly progress: Progress,
}

pub fn Stored.new(old_save: Progress) -> Stored {
  Stored { old_save, texts: Map(), progress: old_save }
}

// Takes in what the browser has now. A text that can't be read leaves its rivers as they were.
pub fn Stored.with_texts(
  self,
  old_save: Progress?,
  river: Text?,
  texts: Map<Text, Text>,
) -> Stored {
  base = old_save else @old_save
  var saves = copy base.saves
  for name, text in texts {
    newer = if @texts.get(name) == text { none } else { read_river(name, text) }
    saves[name] = newer else @progress.save_of(name)
  }

  Stored { old_save: base, texts, progress: Progress(river else base.river, saves) }
}

// A removed river has no text, unless that would let an earlier version's save show through.
pub fn Stored.text_for(self, name: Str, save: RiverSave) -> Text? {
  if save == nothing_saved and @old_save.save_of(name) == save { none } else { json.encode(save) }
}
