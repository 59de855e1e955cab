// Reads a save a value at a time, so that a damaged one is all that's left out.
import json { Doc, Node }
import ./plan { Entries }
import ./river_save { Added, Kept, RiverSave }

// This stands for a par that has to be worked out again.
const lost_par = 0

pub fn is_readable(text: Str) -> Bool { object_in(text) is not none }

// Returns none if it can't be read at all.
pub fn read_river(name: Str, text: Str) -> RiverSave? {
  json.decode_saved<RiverSave>(text) catch _ { return salvage_river(name, text) }
}

fn salvage_river(name: Str, text: Str) -> RiverSave? {
  doc = try object_in(text)
  var save = RiverSave {
    route: route_in(doc.at("route")),
    best: int_in(doc.at("best")),
    own: kept_in(doc.at("own")),
    added: added_in(doc.at("taught")),
  }

  restore_par(name, edit save)
  save
}

pub fn object_in(text: Str) -> Doc? {
  options = json.Options { allow_duplicates: true, keep_deeper_raw: true }
  doc = json.parse_with(text, options) catch _ { return none }
  if doc.root().as_object() is none { none } else { doc }
}

fn items(node: Node) -> List<Node> { node.as_list()?.list() else [] }

pub fn int_in(node: Node) -> Int? {
  node.decode<Int>() catch _ { return none }
}

// The crossings after a damaged one don't follow from those before it.
pub fn route_in(node: Node) -> List<Text> {
  var route = List<Text>()
  for item in items(node) { route.push(item.as_text() else break) }
  route
}

pub fn kept_in(node: Node) -> Kept? {
  entries = node.at("entries").decode<Entries>() catch _ { return none }
  Kept {
    entries,
    last_par: int_in(node.at("last_par")) else lost_par,
    number: int_in(node.at("number")) else 0,
  }
}

pub fn added_in(node: Node) -> Added? {
  listed = items(node.at("words"))
  words = listed.filter_map(item => item.as_text().map(word => Text(word)))
  if words.is_empty() { return none }

  // The last par may have counted a word that's left out.
  last_par = if words.size == listed.size { int_in(node.at("last_par")) } else { none }
  Added { words, last_par: last_par else lost_par }
}

// The chart judges a best by its river's last par, so the best would be lost along with that.
pub fn restore_par(name: Str, edit save: RiverSave) {
  if save.last_par() != lost_par { return }
  attempt = save.open(name) else return
  if edit save.last_par() is some(par) { par = attempt.par }
}
