// Keeps the player's progress in the browser, and the same in every tab.
import json
import storage
import widgets/toasts
import ./merge { merged }
import ./progress { Progress }
import ./salvage { read_progress }

const key = "progress"

// `on.change` runs whenever the progress may have changed, in this tab or another.
pub helper saved_progress(on.change) {
  // This only reads, since a slot gives up on a change that failed once another tab has saved.
  live slot = storage.slot(key, Progress(), from_text: read_progress)

  // What the browser had when this tab could last read it.
  var saved = @slot.value

  // Wherever this differs from what's saved, a change is waiting.
  pub var value = @saved

  live other_tabs = storage.watch(key, on.outside_change: follow())

  task report_unreadable {
    if @slot.is_unreadable {
      toasts.show("Your saved progress couldn't be read.", kind: :warning, duration: 0s)
    }
  }

  // Changes the newest progress, and saves that along with any change that's waiting.
  pub fn change(make_change: fn(edit Progress)) {
    read_again()
    make_change(edit @value)
    if write() { report_failure.stop() } else { report_failure() }
    on.change()
  }

  action report_failure() {
    skip if running

    failure = "Your changes couldn't be saved on this device."
    while await toasts.show_with_button(failure, "Save again", kind: :error, duration: 0s) {
      follow()
      if write() { return }
    }
  }

  fn follow() {
    read_again()
    on.change()
  }

  fn read_again() {
    @slot.read_again()
    if @slot.is_unreadable or @slot.value == @saved { return }
    @value = merged(@saved, @value, @slot.value)
    @saved = @slot.value
  }

  // Returns false if a change is still waiting.
  fn write() -> Bool {
    if @slot.is_unreadable {
      _ = Storage.set(:local, "{key}.unread", Storage.get(:local, key))
    }

    if not Storage.set(:local, key, json.encode(@value)) { return false }
    @saved = @value
    true
  }
}
