// This tab's copy of the player's progress, and reading and writing it in the browser's storage.
import storage
import widgets/toasts
import ./merge { merged, words_left_out }
import ./old_save { OldSave, read_old_save }
import ./progress { Progress }
import ./salvage { is_readable }
import ./stored { Stored }

// Each of these keys begins with this.
pub const key_prefix = "progress"
const old_key = "progress"
const last_river_key = "progress.river"
const river_prefix = "progress/"

// This is never written, since two tabs that did so at once would undo each other's changes.
live old_save = storage.slot(old_key, OldSave(), from_text: read_old_save)
live old_progress = @old_save.value.progress()
var stored = Stored(@old_progress).with_texts(none, last_river(), river_texts())

// Wherever this differs from what's stored, a change is waiting.
pub var progress = @stored.progress

// A text that couldn't be read as the page opened, and has yet to be copied to a key of its own.
data Unread { key: Text, copy_key: Text }

var unread = unread_texts(@old_save.is_unreadable)

task report_unread {
  if @unread.is_empty() { return }
  how_much = if @progress.is_empty() { "Your" } else { "Some of your" }
  toasts.show("{how_much} saved progress couldn't be read.", kind: :warning, duration: 0s)
}

// The change waits until the next write.
pub fn change(make_change: fn(edit Progress)) { make_change(edit @progress) }

// Takes in whatever other tabs have saved, and merges it with any change that's waiting.
pub fn read_again() {
  @old_save.read_again()
  readable = if @old_save.is_unreadable { none } else { some(copy @old_progress) }
  newest = @stored.with_texts(readable, last_river(), river_texts())
  joined = merged(@stored.progress, @progress, newest.progress)
  for word in words_left_out(@stored.progress, @progress, joined) {
    reason = "With a word that another tab has added, it would shorten par."
    toasts.show("{word} is taken back. {reason}", kind: :warning, duration: 0s)
  }

  (@progress, @stored) = (joined, newest)
}

// Saves every change that's waiting. Returns false if one still is.
pub fn write() -> Bool {
  for text in replace(edit @unread, []) {
    _ = Storage.set(:local, text.copy_key, Storage.get(:local, text.key))
  }

  var writes = @progress.changed_since(@stored.progress)
    .map(name => (river_prefix + name, @stored.text_for(name, @progress.save_of(name))))
  if @progress.river != @stored.progress.river { writes.push((last_river_key, @progress.river)) }
  failures = writes.count(((key, text)) => not Storage.set(:local, key, text))
  read_again()
  failures == 0
}

fn last_river() -> Text? { Storage.get(:local, last_river_key) }

fn river_texts() -> Map<Text, Text> {
  var texts = Map<Text, Text>()
  for key in Storage.keys(:local) {
    name = key.strip_prefix(river_prefix) else continue
    texts[name] = Storage.get(:local, key) else continue
  }

  texts
}

fn unread_texts(is_old_unreadable: Bool) -> List<Unread> {
  var found = List<Unread>()
  if is_old_unreadable {
    found.push(Unread { key: old_key, copy_key: "progress.unread" })
  }

  for name, text in river_texts() {
    if is_readable(text) { continue }
    found.push(Unread { key: river_prefix + name, copy_key: "progress.unread/{name}" })
  }

  // One that has been copied was reported on an earlier visit.
  found.filter(it => Storage.get(:local, it.key) != Storage.get(:local, it.copy_key))
}
