// The game that's being played, and everything that the player can do to it.
import extra/undo { History }
import ./progress
import ./rules/aim { Aim }
import ./rules/game { Blob, Game, ticks_per_hop }
import ./rules/level { Level }
import ./rules/levels { levels }
import ./rules/stars
import ./sound

const ticks_per_second = 8.0

data Attempt { game: Game, history: History<Game> }

pub var game = Game(levels.first_where(level => level.name == progress.last_level) else levels[0])
pub var aim = Aim { direction: 20, strength: 16 }

// How much of the time to the next tick has passed, from 0 to 1.
pub var tick_share = 0.0

// This changes whenever the game is swapped for another, so that the picture can start afresh.
pub var version = 0

var history = new_history()

// The crossings that the player has left, by name, each just as it was left.
var set_aside = Map<Text, Attempt>()

pub live can_undo = @history.can_undo()
pub live has_begun = @game.throws > 0 or @game.stage is not :building

pub live next_level = {
  at = levels.find_where(level => level.name == @game.level.name)
    else panic("every game is of a listed level")
  levels.get(at + 1)
}

fn new_history() -> History<Game> { History<Game>.new(max_steps: 100) }

pub fn open(level: Level) {
  if level.name == @game.level.name { return }
  progress.remember_level(level.name)
  @set_aside[@game.level.name] = Attempt { game: @game, history: @history }
  attempt = @set_aside.swap_remove(level.name)
    else Attempt { game: Game(level), history: new_history() }
  @game = attempt.game
  @history = attempt.history
  @version += 1
}

pub fn set_aim(aim: Aim) { @aim = aim }

pub fn throw() {
  if not @game.can_throw() { return }
  if @game.is_still() { @tick_share = 0.0 }
  @history.record(@game)
  @game.throw(@aim)
  sound.lob(@aim.size.units)
}

pub fn call_goat() {
  if @game.stage is not :building { return }
  @history.record(@game)
  @game.call_goat()
}

// Takes back the last throw, call to the goat or fresh start.
pub fn take_back() {
  if @history.undo(edit @game) { @version += 1 }
}

pub fn start_over() {
  if not @has_begun { return }
  @history.record(@game)
  @game = Game(@game.level)
  @version += 1
}

// Returns the blobs that landed in that time.
pub fn advance(seconds: F64) -> List<Blob> {
  var landed = List<Blob>()
  @tick_share += seconds * ticks_per_second
  while @tick_share >= 1.0 {
    @tick_share -= 1.0
    if @game.verdict() is none { landed += tick() }
  }

  landed
}

fn tick() -> List<Blob> {
  landed = @game.tick()
  if @game.is_won() { progress.award(@game.level.name, stars.earned(@game)) }
  for blob in landed { sound.sizzle(blob.units) }
  if @game.stage is :walking(_, ticks) and ticks % ticks_per_hop == 0 { sound.hoof() }
  if @game.verdict() is some(trek) { sound.verdict(trek.has_crossed) }
  landed
}
