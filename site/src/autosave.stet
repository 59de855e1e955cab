// Keeps the game in play and the saved progress in step, whichever of them changes.
import storage
import widgets/toasts
import ./attempt { Attempt }
import ./ferry
import ./harbor
import ./plan { Plan }
import ./progress { Progress }
import ./saves

live other_tabs = storage.watch(saves.key_prefix, on.outside_change: follow_other_tabs())

// The page solved its river as it loaded, and the chart should have the par that it found.
task correct_last_par {
  if saves.progress.par(ferry.river) != ferry.par { save_game() }
}

pub fn save_game() {
  (attempt, known) = (copy ferry.attempt, saves.progress.route(ferry.river))
  save(it => it.record(attempt, known))
}

pub fn keep(start: Attempt) { save(it => it.keep(start)) }

pub fn remove(plan: Plan) { save(it => it.remove(plan)) }

// The word has just been checked against par, which may have held this tab up for a second.
pub fn save_word(word: Text) {
  (attempt, known) = (copy ferry.attempt, saves.progress.route(ferry.river))
  saves.change(it => {
    it.record_word(attempt.river, word)
    it.record(attempt, known)
  })

  catch_up()
  write_when_idle()
}

// The browser tells a tab what others have saved only when it's idle, so one that has been busy
// would write over that. Even a sleep of no time lets it hear first.
action write_when_idle() {
  restart if running

  await sleep(0s)
  saves.read_again()
  write()
}

// Changes the newest progress, and saves that along with any change that's waiting.
fn save(make_change: fn(edit Progress)) {
  saves.read_again()
  saves.change(make_change)
  write()
}

fn write() {
  if saves.write() { report_failure.stop() } else { report_failure() }
  catch_up()
}

action report_failure() {
  skip if running

  failure = "Your changes couldn't be saved on this device."
  while await toasts.show_with_button(failure, "Save again", kind: :error, duration: 0s) {
    follow_other_tabs()
    if saves.write() { return }
  }
}

// Takes in whatever other tabs have saved, even if this one wasn't told.
pub fn follow_other_tabs() {
  saves.read_again()
  catch_up()
}

// A river has one game, so if another tab has moved it on, this one plays on from there.
fn catch_up() {
  // The river may have been removed, and even launched again without its words, or with its letters
  // in another order.
  listed = saves.progress.find(ferry.river.name()) else :classic(:wolfs_ford)
  added = saves.progress.added_words(listed)
  if listed.title() != ferry.river.title() or not ferry.game.puzzle.adds_only(added) {
    harbor.reopen(listed)
    return
  }

  if added != ferry.game.puzzle.added { ferry.widen(added) }
  if saves.progress.route(ferry.river) != ferry.game.route { ferry.resume(copy ferry.attempt) }
}
