// Keeps the player's progress in the browser, and the same in every tab.
import storage
import widgets/toasts
import ./merge { merged, words_left_out }
import ./old_save { OldSave, read_old_save }
import ./progress { Progress }
import ./salvage { is_readable }
import ./stored { Stored }

// Earlier versions saved everything under this key, and the other keys all begin with it.
const old_key = "progress"
const last_river_key = "progress.river"
const river_prefix = "progress/"

// `on.change` runs whenever the progress may have changed, in this tab or another.
pub helper saved_progress(on.change) {
  // This is never written, since two tabs that did so at once would undo each other's changes.
  live old_save = storage.slot(old_key, OldSave(), from_text: read_old_save)
  live old_progress = @old_save.value.progress()
  var stored = Stored(@old_progress).with_texts(none, last_river(), river_texts())

  // Wherever this differs from what's stored, a change is waiting.
  pub var value = @stored.progress

  // The keys that couldn't be read as the page opened, and whose texts have yet to be set aside.
  var unread = unread_keys(@old_save.is_unreadable)

  live other_tabs = storage.watch(old_key, on.outside_change: follow())

  task report_unread {
    if @unread.is_empty() { return }
    how_much = if @value.is_empty() { "Your" } else { "Some of your" }
    toasts.show("{how_much} saved progress couldn't be read.", kind: :warning, duration: 0s)
  }

  // Changes the newest progress, and saves that along with any change that's waiting.
  pub fn change(make_change: fn(edit Progress)) {
    read_again()
    make_change(edit @value)
    if write() { report_failure.stop() } else { report_failure() }
    on.change()
  }

  // A tab doesn't see what others save while it's busy, so this lets it catch up before it writes.
  pub fn change_after_solving(make_change: fn(edit Progress)) {
    make_change(edit @value)
    on.change()
    save_soon()
  }

  action save_soon() {
    restart if running

    await sleep(0s)
    change(_ => {})
  }

  action report_failure() {
    skip if running

    failure = "Your changes couldn't be saved on this device."
    while await toasts.show_with_button(failure, "Save again", kind: :error, duration: 0s) {
      follow()
      if write() { return }
    }
  }

  // Takes in whatever other tabs have saved, even if this one wasn't told.
  pub fn follow() {
    read_again()
    on.change()
  }

  fn read_again() {
    @old_save.read_again()
    readable = if @old_save.is_unreadable { none } else { some(copy @old_progress) }
    newest = @stored.with_texts(readable, last_river(), river_texts())
    joined = merged(@stored.progress, @value, newest.progress)
    for word in words_left_out(@stored.progress, @value, joined) {
      reason = "With a word that another tab has added, it would shorten par."
      toasts.show("{word} is taken back. {reason}", kind: :warning, duration: 0s)
    }

    (@value, @stored) = (joined, newest)
  }

  // Returns false if a change is still waiting.
  fn write() -> Bool {
    for key in replace(edit @unread, []) {
      _ = Storage.set(:local, aside_key(key), Storage.get(:local, key))
    }

    var writes = @value.changed_since(@stored.progress)
      .map(name => (river_prefix + name, @stored.text_for(name, @value.save_of(name))))
    if @value.river != @stored.progress.river { writes.push((last_river_key, @value.river)) }
    failures = writes.count(((key, text)) => not Storage.set(:local, key, text))
    read_again()
    failures == 0
  }
}

fn last_river() -> Text? { Storage.get(:local, last_river_key) }

fn river_texts() -> Map<Text, Text> {
  var texts = Map<Text, Text>()
  for key in Storage.keys(:local) {
    name = key.strip_prefix(river_prefix) else continue
    texts[name] = Storage.get(:local, key) else continue
  }

  texts
}

fn unread_keys(is_old_unreadable: Bool) -> List<Text> {
  var keys: List<Text> = if is_old_unreadable { [old_key] } else { [] }
  for name, text in river_texts() {
    if not is_readable(text) { keys.push(river_prefix + name) }
  }

  keys.filter(key => Storage.get(:local, key) != Storage.get(:local, aside_key(key)))
}

fn aside_key(key: Str) -> Text { "{old_key}.unread{key[old_key.size..]}" }
