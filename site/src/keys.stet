// Playing from the keyboard.
import widgets/shortcuts { Command }
import ./ferry
import ./helm

pub type Shortcut = unload_last | unload_all | undo | hint

pub const commands: List<Command<Shortcut>> = [
  Command { id: :unload_last, label: "Unload the last letter", keys: "backspace" },
  Command { id: :unload_all, label: "Empty the boat", keys: "escape" },
  Command { id: :undo, label: "Undo", keys: "mod+z" },
  Command { id: :hint, label: "Hint", keys: "?" },
]

var listener = shortcuts.Listener()

pub fn press(event: KeyEvent) {
  if @listener.press(event, commands) is some(shortcut) {
    run(shortcut)
  } else if letter_of(event) is some(letter) {
    event.prevent_default()
    ferry.load_letter(letter)
  } else {
    // A click on the scenery leaves nothing focused, and Enter should still row.
    if event.key == "Enter" and event.target_is_self and not event.repeat { helm.press() }
    return
  }

  helm.focus()
}

fn run(shortcut: Shortcut) {
  match shortcut {
    :unload_last => ferry.unload_last()
    :unload_all => ferry.empty_boat()
    :undo => ferry.undo()
    :hint => ferry.hint()
  }
}

fn letter_of(event: KeyEvent) -> u8? {
  if event.ctrl or event.meta or event.alt or event.key.size != 1 { return none }
  letter = event.key.upper_ascii()[0]
  if letter is 'A'..='Z' { letter } else { none }
}
