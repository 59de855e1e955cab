// The game that's in play: the player's moves, and how long each takes to play out.
import ./attempt { Attempt }
import ./autosave
import ./game { Tile }
import ./harbor
import ./hints { way_on }
import ./layout { Phase }
import ./new_word { Objection }
import ./remarks { Notice }
import ./saves
import ./sound
import ./trip { Trip }
import ./trouble { Trouble }

pub const crossing_time = 1100ms

// Long enough for a trouble to reach its full size, and for a typist to stop.
const entrance_time = 700ms

var trip = trip_on(harbor.first_attempt())
pub live attempt = @trip.attempt
pub live river = @trip.attempt.river
pub live par = @trip.attempt.par
pub live game = @trip.attempt.game

pub var phase = Phase.moored
pub live is_adrift = @phase is :adrift(_)
pub live is_under_way = set_off.running

// A mishap isn't announced until the boat has gone far enough for the trouble to appear.
pub live is_in_trouble = @is_adrift and not @is_under_way
pub live can_undo = @trip.history.can_undo() or @is_adrift

// A quick player may start on the next word before knowing of a mishap, which mustn't hide it.
live is_mishap_unseen = @is_adrift and (@is_under_way or make_entrance.running)
live can_load = not @game.is_won() and not @is_mishap_unseen

// The game is won as the last boatload sets off, but nobody cheers until it lands.
pub live is_celebrating = @game.is_won() and @phase == :moored

// The answer to the player's last move, if it needs one.
pub var notice: Notice? = none

// Moves a tile into the boat, or out of it.
pub fn pick(tile: Tile) {
  if not @can_load { return }
  was_adrift = @is_adrift
  moor()
  if was_adrift { return }

  if @game.boat.has(tile) {
    unload(tile)
  } else if @game.there.has(tile) {
    refuse(:out_of_reach(@game.puzzle.cargo[tile]))
  } else if @trip.attempt.load(tile) {
    sound.knock(@game.boat.size)
  } else {
    refuse(:boat_full)
  }
}

pub fn load_letter(letter: u8) {
  if not @can_load { return }
  moor()
  tile = @game.tile_with(letter) else {
    refuse(:no_such_letter(letter))
    return
  }

  pick(tile)
}

pub fn load_word(word: Str) {
  if not @can_load { return }
  moor()
  _ = @trip.attempt.load_word(word)
}

// The first hint describes the next word of a shortest route, and asking again loads it.
pub fn hint() {
  if not @can_load { return }
  if @notice is some(:hint(word, _)) {
    load_word(copy word)
    return
  }

  moor()
  route = way_on(@trip.attempt) else panic("this river can't be crossed in par")
  @notice = :hint(route[0], @game.route.size + route.size)
}

pub fn unload_last() {
  if not @can_load { return }
  moor()
  if @game.boat.last() is some(tile) { unload(tile) }
}

fn unload(tile: Tile) {
  @trip.attempt.unload(tile)
  sound.knock(0)
}

pub fn empty_boat() {
  if not @can_load { return }
  moor()
  @trip.attempt.unload_all()
}

pub fn row() {
  if @phase != :moored or @game.is_won() { return }
  @notice = none
  cargo = copy @game.boat
  match @trip.row() {
    :not_a_word => refuse(:refused)
    :trouble(troubles) => set_off(:adrift(troubles))
    :landed => {
      set_off(:crossing(cargo))
      autosave.save_game()
    }
  }
}

// Takes back the last crossing, a mishap or a restart.
pub fn undo() {
  if not @is_adrift { @trip.undo() }
  moor()
  autosave.save_game()
}

pub fn restart() {
  moor()
  @trip.restart()
  autosave.save_game()
}

// Adds a word to this river, and returns it. If it's refused, nothing has changed. Returns none if
// the river turns out to have been removed.
pub fn add_word(typed: Str) -> Text? fails Objection {
  // Par has to count any words that this tab has missed.
  name = @river.name()
  autosave.follow_other_tabs()
  if @river.name() != name { return none }

  word = new_word.accept(edit @trip.attempt, typed)
  @notice = none
  autosave.save_word(word)
  word
}

// Takes in words that another tab has added.
pub fn widen(added: [Text]) {
  @trip.attempt.widen(added)

  // A hint or a refusal may no longer be true.
  @notice = none
}

// Plays on from the saved game of this attempt's river.
pub fn resume(start: Attempt) {
  moor()
  @trip = trip_on(start)
}

fn trip_on(start: Attempt) -> Trip { Trip.resume(start, saves.progress.route(start.river)) }

action set_off(voyage: Phase) {
  restart if running

  @phase = voyage
  sound.oars()
  await sleep(crossing_time)
  if @phase is :adrift(troubles) {
    make_entrance(troubles[0])
  } else {
    @phase = :moored
    if @game.is_won() { sound.fanfare() }
  }
}

action make_entrance(trouble: Trouble) {
  restart if running

  sound.outcry(trouble)
  await sleep(entrance_time)
}

fn refuse(reason: Notice) {
  @notice = reason
  sound.refusal()
}

// Cuts short whatever is playing out, so that a quick player never has to wait for it.
fn moor() {
  set_off.stop()
  if @is_adrift { @trip.attempt.unload_all() }
  @phase = :moored
  @notice = none
}
