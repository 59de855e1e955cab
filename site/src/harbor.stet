// Chooses which river is in play, and launches new ones.
import ./attempt { Attempt }
import ./autosave
import ./background
import ./ferry
import ./linked_river
import ./plan { Entries, Fault, Plan }
import ./remarks { impassable }
import ./rivers { River }
import ./saves

pub type Refusal = wrong(Fault) | impassable

pub fn Refusal.reason(self) -> Text {
  match self {
    :wrong(fault) => fault.reason()
    :impassable => impassable
  }
}

// The river that the page opens on.
pub fn first_attempt() -> Attempt {
  open_or_first(linked_river.find_in(saves.progress) else saves.progress.current())
}

// Returns false if the river can't be crossed, as may be so of one in an edited save.
pub fn go_to(destination: River) -> Bool {
  if destination.name() != ferry.river.name() { switch_to(open(destination) else return false) }
  autosave.save_game()
  true
}

pub fn go_on() {
  for next in saves.progress.after(ferry.river) {
    if go_to(next) { return }
  }
}

// Solves a river, keeps it and opens it. If it's refused, nothing has changed.
pub fn launch(entries: Entries) {
  typed = Plan.read(entries) catch fault { fail Refusal.wrong(fault) }
  planned = River.of(saves.progress.as_kept(typed))
  added = saves.progress.added_words(planned)
  start = await background.run(() => Attempt.open(planned, added)) else fail Refusal.impassable
  autosave.keep(start)
  if start.river.name() != ferry.river.name() {
    // Another tab may have added a word meanwhile, and rowed it.
    if saves.progress.added_words(planned) == added { switch_to(start) } else { reopen(planned) }
  }

  autosave.save_game()
}

// Solves a river afresh, and plays on from its saved game.
pub fn reopen(river: River) { switch_to(open_or_first(river)) }

fn switch_to(start: Attempt) {
  if start.river.name() != ferry.river.name() { linked_river.forget() }
  ferry.resume(start)
}

fn open(river: River) -> Attempt? { Attempt.open(river, saves.progress.added_words(river)) }

fn open_or_first(river: River) -> Attempt {
  open(river) else open(:classic(:wolfs_ford)) else panic("the twelve always open")
}
