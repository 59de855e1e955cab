// What the browser has of the player's progress. Each river has a text of its own, so that a tab
// never writes a river that it hasn't changed.
import json
import ./progress { Progress }
import ./river_save { RiverSave, nothing_saved }
import ./salvage { read_river }

pub type Stored {
  // What an earlier version saved. It stands for each river that has no text of its own.
  old_save: Progress,
  // By their rivers' names.
  texts: Map<Text, Text>,
  pub readonly progress: Progress,
}

pub fn Stored.new(old_save: Progress) -> Stored {
  Stored { old_save, texts: Map(), progress: old_save }
}

// Takes in what the browser has now. A text that can't be read leaves its rivers as they were.
pub fn Stored.with_texts(
  self,
  old_save: Progress?,
  river: Text?,
  texts: Map<Text, Text>,
) -> Stored {
  base = old_save else @old_save

  // At most moves no text has come or gone, so only one that differs has to be read.
  is_same_shape = texts.keys() == @texts.keys() and base == @old_save
  var saves = if is_same_shape { copy @progress.saves } else { @laid_over(base, texts.keys()) }
  for name, text in texts {
    if @texts.get(name) != text and read_river(name, text) is some(save) { saves[name] = save }
  }

  Stored { old_save: base, texts, progress: Progress(river else base.river, saves) }
}

// The old save's rivers, with each of these in its place or after them, as it was last read. That
// order decides between own rivers that have the same number, so every tab has to find the same.
fn Stored.laid_over(self, old_save: Progress, names: [Text]) -> Map<Text, RiverSave> {
  var saves = copy old_save.saves
  for name in names { saves[name] = @progress.save_of(name) }
  saves
}

// A removed river has no text, unless that would let an earlier version's save show through.
pub fn Stored.text_for(self, name: Str, save: RiverSave) -> Text? {
  if save == nothing_saved and @old_save.save_of(name) == save { none } else { json.encode(save) }
}
