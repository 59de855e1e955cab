// The state of play, and everything that the player can do to it.
import extra/undo { History }
import ./game { Game, Tile }
import ./layout { Phase }
import ./remarks { Notice }
import ./rivers { River }

pub const crossing_time = 1100ms

pub var river = River.wolfs_ford
pub var game = Game(@river.puzzle())
var history = History<Game>.new()
pub var phase = Phase.moored

// The answer to the player's last move, if it needs one.
pub var notice: Notice? = none

// The game is won as the last boatload sets off, but nobody cheers until it lands.
pub live is_celebrating = @game.is_won() and @phase == :moored

// Moves a tile into the boat, or out of it.
pub fn pick(tile: Tile) {
  if @game.is_won() { return }
  was_adrift = @phase is :adrift(_)
  moor()
  if was_adrift { return }

  if @game.boat.has(tile) {
    @game.unload(tile)
  } else if @game.there.has(tile) {
    @notice = :out_of_reach(@game.puzzle.cargo[tile])
  } else if not @game.load(tile) {
    @notice = :boat_full
  }
}

pub fn empty_boat() {
  moor()
  @game.unload_all()
}

pub fn row() {
  if @phase != :moored or @game.is_won() { return }
  @notice = none
  before = copy @game
  match @game.row() {
    :not_a_word => @notice = :refused
    :trouble(troubles) => set_off(:adrift(troubles))
    :landed => {
      @history.record(before)
      set_off(:crossing(before.boat))
    }
  }
}

pub live can_undo = @history.can_undo() or @phase is :adrift(_)

// Takes back the last crossing, a mishap or a restart.
pub fn undo() {
  if @phase is not :adrift(_) { @history.undo(edit @game) }
  empty_boat()
}

pub fn restart() {
  moor()
  @history.change(edit @game, game => game = Game(game.puzzle))
}

// Whether the boat is still moving.
pub live is_under_way = set_off.running

action set_off(voyage: Phase) {
  restart if running

  @phase = voyage
  await sleep(crossing_time)
  if @phase is :crossing(_) { @phase = :moored }
}

// Cuts short whatever is playing out, so that a quick player never has to wait for it.
fn moor() {
  set_off.stop()
  if @phase is :adrift(_) { @game.unload_all() }
  @phase = :moored
  @notice = none
}
