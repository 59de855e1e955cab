// Earlier versions saved every river in one text, with a map for each kind of value. That's still
// read, but never written, and only this file knows its form.
import json { Json, Node }
import ./progress { Progress }
import ./river_save { Added, Kept, RiverSave, nothing_saved }
import ./salvage { int_in, kept_in, object_in, restore_par, route_in, added_in }

pub type OldSave {
  river: Text = "",
  routes: Map<Text, List<Text>> = Map(),
  bests: Map<Text, Int> = Map(),
  own: Map<Text, Kept> = Map(),
  added: Map<Text, Added> = Map(),
  // Whether the text had to be read a value at a time, and so may have lost a par.
  is_salvaged: Bool = false,
}

pub OldSave is Json {
  added as "taught"
  skip is_salvaged
}

pub fn OldSave.new() -> OldSave { OldSave {} }

// Returns none if it can't be read at all.
pub fn read_old_save(text: Str) -> OldSave? {
  json.decode_saved<OldSave>(text) catch _ { return salvage_old_save(text) }
}

fn salvage_old_save(text: Str) -> OldSave? {
  doc = try object_in(text)
  OldSave {
    river: doc.at("river").as_text() else "",
    routes: values_in(doc.at("routes"), node => route_in(node)),
    bests: values_in(doc.at("bests"), int_in),
    own: values_in(doc.at("own"), kept_in),
    added: values_in(doc.at("taught"), added_in),
    is_salvaged: true,
  }
}

// Leaves out each value that can't be read. Where a name is repeated, its last value counts.
fn values_in<T: Owned + Copy>(node: Node, read_value: fn(Node) -> T?) -> Map<Text, T> {
  var values = Map<Text, T>()
  for member in node.as_object()?.list() else [] {
    match read_value(member.value) {
      some(value) => values[member.name] = value
      none => values.retain((name, _) => name != member.name)
    }
  }

  values
}

pub fn OldSave.progress(self) -> Progress {
  // Own rivers had no numbers then, so they go in first, to keep their order.
  var saves = Map<Text, RiverSave>()
  for name, kept in @own { saves.get_or_insert(name, nothing_saved).own = kept }
  for name, route in @routes { saves.get_or_insert(name, nothing_saved).route = route }
  for name, best in @bests { saves.get_or_insert(name, nothing_saved).best = best }
  for name, added in @added { saves.get_or_insert(name, nothing_saved).added = added }
  if @is_salvaged {
    for name, edit save in saves { restore_par(name, edit save) }
  }

  Progress(@river, saves)
}
