// The game that's being played, and everything that the player can do to it.
import extra/undo { History }
import ./progress
import ./rules/aim { Aim, BlobSize }
import ./rules/game { Blob, ticks_per_hop }
import ./rules/gap { revealed }
import ./rules/level { Level }
import ./rules/levels { levels }
import ./rules/road { Move, Road, is_at_rest, replay }
import ./rules/stars
import ./sound

const ticks_per_second = 8.0

// Enough for a fresh start and the longest road, which has a call to the goat before each Spit.
const most_undo_steps =
  1 + 2 * (levels.map(level => level.supply).max() else 0).ceil_div(BlobSize.small.units)

data Attempt { road: Road, history: History<Road> }

pub var road = Road(levels.first_where(level => level.name == progress.last_level) else levels[0])
pub live game = @road.game
pub live gap_cells = revealed(@game)

// How much of the time to the next tick has passed, from 0 to 1.
pub var tick_share = 0.0

// This changes whenever the game is swapped for another, so that the picture can start afresh.
pub var version = 0

var history = new_history()

// The crossings that the player has left, by name, each just as it was left.
var set_aside = Map<Text, Attempt>()

pub live can_undo = @history.can_undo()
pub live can_skip = not is_at_rest(@game)
pub live has_begun = @game.throws > 0 or @game.stage is not :building

pub live next_level = {
  at = levels.find_where(level => level.name == @game.level.name)
    else panic("every game is of a listed level")
  levels.get(at + 1)
}

fn new_history() -> History<Road> { History<Road>.new(max_steps: most_undo_steps) }

// A crossing starts afresh unless it has a saved road that someone could have played.
fn restored(level: Level) -> Attempt {
  var attempt = Attempt { road: Road(level), history: new_history() }
  replayed = replay(level, progress.moves_of(level.name) else []) else return attempt
  for earlier in replayed.earlier { attempt.history.record(earlier) }
  attempt.road = replayed.road
  attempt
}

task restore_first_crossing { resume(restored(@game.level)) }

fn resume(attempt: Attempt) {
  @road = attempt.road
  @history = attempt.history
  @version += 1

  // A goat that was on its way when the page closed is across once its road is restored.
  award_stars()
}

fn award_stars() {
  if @game.is_won() { progress.award(@game.level.name, stars.earned(@game)) }
}

// Only the player's own changes are saved, so a tab that's just left open overwrites nothing.
fn save() { progress.remember_moves(@game.level.name, @road.moves) }

pub fn open(level: Level) {
  if level.name == @game.level.name { return }
  progress.remember_level(level.name)
  @set_aside[@game.level.name] = Attempt { road: @road, history: @history }
  resume(@set_aside.swap_remove(level.name) else restored(level))
}

pub fn throw(aim: Aim) {
  if not @game.can_throw() { return }
  if @game.is_still() { @tick_share = 0.0 }
  make(:throw(aim.direction, aim.strength, aim.size))
  sound.lob(aim.size.units)
}

pub fn call_goat() {
  if @game.stage is :building { make(:call_goat) }
}

fn make(move: Move) {
  @history.record(@road)
  @road.make(move)
  save()
}

// It's no move, so there's nothing to save or to undo.
pub fn skip() {
  claim never uses sound.play except [sound.verdict]

  if not @can_skip { return }
  @road.settle()
  @version += 1
  give_verdict()
}

// Takes back the last throw, call to the goat or fresh start.
pub fn take_back() {
  if not @history.undo(edit @road) { return }
  @version += 1
  save()
}

pub fn start_over() {
  if not @has_begun { return }
  @history.record(@road)
  @road = Road(@game.level)
  @version += 1
  save()
}

// Returns the blobs that landed in that time.
pub fn advance(seconds: F64) -> List<Blob> {
  var landed = List<Blob>()
  @tick_share += seconds * ticks_per_second
  while @tick_share >= 1.0 {
    @tick_share -= 1.0

    // A tick at rest changes nothing, but would have the forecast worked out again.
    if not is_at_rest(@game) { landed += tick() }
  }

  landed
}

fn tick() -> List<Blob> {
  landed = @road.tick()
  for blob in landed { sound.sizzle(blob.units) }
  if @game.stage is :walking(_, ticks) and ticks % ticks_per_hop == 0 { sound.hoof() }
  give_verdict()
  landed
}

fn give_verdict() {
  award_stars()
  if @game.verdict() is some(trek) { sound.verdict(trek.has_crossed) }
}
