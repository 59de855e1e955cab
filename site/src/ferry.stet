// The state of play, and everything that the player can do to it.
import ./attempt { Attempt }
import ./background
import ./game { Tile }
import ./hints { way_on }
import ./layout { Phase }
import ./new_word { Objection }
import ./plan { Entries, Plan }
import ./remarks { Notice, impassable }
import ./rivers { River }
import ./saves { saved_progress }
import ./sound
import ./trip { Trip }
import ./trouble { Trouble }

pub const crossing_time = 1100ms

// Long enough for a trouble to reach its full size, and for a typist to stop.
const entrance_time = 700ms

live saved = saved_progress(on.change: catch_up())

pub live progress = @saved.value

// A link is gone from the address once it's open, so its tab notes the river here until it leaves.
const linked_key = "linked"

var trip = trip_on(open_or_first(linked_river() else @progress.current()))
pub live river = @trip.attempt.river
pub live par = @trip.attempt.par
pub live game = @trip.attempt.game

pub var phase = Phase.moored
pub live is_adrift = @phase is :adrift(_)
pub live is_under_way = set_off.running

// A mishap isn't announced until the boat has gone far enough for the trouble to appear.
pub live is_in_trouble = @is_adrift and not @is_under_way
pub live can_undo = @trip.history.can_undo() or @is_adrift

// A quick player may start on the next word before knowing of a mishap, which mustn't hide it.
live is_mishap_unseen = @is_adrift and (@is_under_way or make_entrance.running)
live can_load = not @game.is_won() and not @is_mishap_unseen

// The game is won as the last boatload sets off, but nobody cheers until it lands.
pub live is_celebrating = @game.is_won() and @phase == :moored

// The answer to the player's last move, if it needs one.
pub var notice: Notice? = none

// Moves a tile into the boat, or out of it.
pub fn pick(tile: Tile) {
  if not @can_load { return }
  was_adrift = @is_adrift
  moor()
  if was_adrift { return }

  if @game.boat.has(tile) {
    unload(tile)
  } else if @game.there.has(tile) {
    refuse(:out_of_reach(@game.puzzle.cargo[tile]))
  } else if @trip.attempt.load(tile) {
    sound.knock(@game.boat.size)
  } else {
    refuse(:boat_full)
  }
}

pub fn load_letter(letter: u8) {
  if not @can_load { return }
  moor()
  tile = @game.tile_with(letter) else {
    refuse(:no_such_letter(letter))
    return
  }

  pick(tile)
}

pub fn load_word(word: Str) {
  if not @can_load { return }
  moor()
  _ = @trip.attempt.load_word(word)
}

// The first hint describes the next word of a shortest route, and asking again loads it.
pub fn hint() {
  if not @can_load { return }
  if @notice is some(:hint(word, _)) {
    load_word(copy word)
    return
  }

  moor()
  route = way_on(@trip.attempt) else panic("this river can't be crossed in par")
  @notice = :hint(route[0], @game.route.size + route.size)
}

pub fn unload_last() {
  if not @can_load { return }
  moor()
  if @game.boat.last() is some(tile) { unload(tile) }
}

fn unload(tile: Tile) {
  @trip.attempt.unload(tile)
  sound.knock(0)
}

pub fn empty_boat() {
  if not @can_load { return }
  moor()
  @trip.attempt.unload_all()
}

pub fn row() {
  if @phase != :moored or @game.is_won() { return }
  @notice = none
  cargo = copy @game.boat
  match @trip.row() {
    :not_a_word => refuse(:refused)
    :trouble(troubles) => set_off(:adrift(troubles))
    :landed => {
      set_off(:crossing(cargo))
      save()
    }
  }
}

// Takes back the last crossing, a mishap or a restart.
pub fn undo() {
  if not @is_adrift { @trip.undo() }
  moor()
  save()
}

pub fn restart() {
  moor()
  @trip.restart()
  save()
}

// Adds a word to this river, and returns it. If it's refused, nothing has changed. Returns none if
// the river turns out to have been removed.
pub fn add_word(typed: Str) -> Text? fails Objection {
  // Par has to count any words that this tab has missed.
  name = @river.name()
  @saved.follow()
  if @river.name() != name { return none }

  word = new_word.accept(edit @trip.attempt, typed)
  @notice = none
  (attempt, known) = (copy @trip.attempt, @progress.route(@river))
  @saved.change_after_solving(it => {
    it.record_word(attempt.river, word)
    it.record(attempt, known)
  })

  word
}

// Returns false if the river can't be crossed, as may be so of one in an edited save.
pub fn go_to(destination: River) -> Bool {
  if destination.name() != @river.name() { resume(open(destination) else return false) }
  save()
  true
}

pub fn go_on() {
  for next in @progress.after(@river) {
    if go_to(next) { return }
  }
}

// Solves a river, keeps it and opens it. If it can't, it returns why, and has changed nothing.
pub fn launch(entries: Entries) -> Text? {
  typed = Plan.read(entries) catch fault { return fault.reason() }
  planned = River.of(@progress.as_kept(typed))
  added = @progress.added_words(planned)
  start = await background.run(() => Attempt.open(planned, added)) else return impassable
  @saved.change(it => it.keep(start))
  if start.river.name() != @river.name() {
    // Another tab may have added a word meanwhile, and rowed it.
    resume(if @progress.added_words(planned) == added { start } else { open_or_first(planned) })
  }

  save()
  none
}

// Has a reload come back to this river, whichever one another tab has saved last.
pub fn stay_on_river() { _ = Storage.set(:session, linked_key, @river.name()) }

fn linked_river() -> River? { @progress.find(try Storage.get(:session, linked_key)) }

pub fn remove(plan: Plan) { @saved.change(it => it.remove(plan)) }

// The page solved its river as it loaded, and the chart should have the par that it found.
task correct_last_par {
  if @progress.par(@river) != @par { save() }
}

action set_off(voyage: Phase) {
  restart if running

  @phase = voyage
  sound.oars()
  await sleep(crossing_time)
  if @phase is :adrift(troubles) {
    make_entrance(troubles[0])
  } else {
    @phase = :moored
    if @game.is_won() { sound.fanfare() }
  }
}

action make_entrance(trouble: Trouble) {
  restart if running

  sound.outcry(trouble)
  await sleep(entrance_time)
}

fn refuse(reason: Notice) {
  @notice = reason
  sound.refusal()
}

// Cuts short whatever is playing out, so that a quick player never has to wait for it.
fn moor() {
  set_off.stop()
  if @is_adrift { @trip.attempt.unload_all() }
  @phase = :moored
  @notice = none
}

fn save() {
  (attempt, known) = (copy @trip.attempt, @progress.route(@river))
  @saved.change(it => it.record(attempt, known))
}

// A river has one game, so if another tab has moved it on, this one plays on from there.
fn catch_up() {
  // The river may have been removed, and even launched again without its words, or with its letters
  // in another order.
  listed = @progress.find(@river.name()) else :classic(:wolfs_ford)
  added = @progress.added_words(listed)
  if listed.title() != @river.title() or not @game.puzzle.adds_only(added) {
    resume(open_or_first(listed))
    return
  }

  if added != @game.puzzle.added {
    @trip.attempt.widen(added)

    // A hint or a refusal may no longer be true.
    @notice = none
  }

  if @progress.route(@river) != @game.route { resume(copy @trip.attempt) }
}

fn open(listed: River) -> Attempt? { Attempt.open(listed, @progress.added_words(listed)) }

fn open_or_first(listed: River) -> Attempt {
  open(listed) else open(:classic(:wolfs_ford)) else panic("the twelve always open")
}

fn resume(start: Attempt) {
  if start.river.name() != @river.name() { _ = Storage.set(:session, linked_key, none) }
  moor()
  @trip = trip_on(start)
}

fn trip_on(start: Attempt) -> Trip { Trip.resume(start, @progress.route(start.river)) }
