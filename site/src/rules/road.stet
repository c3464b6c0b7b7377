// A game together with the moves that made it. The moves are all that has to be saved, since
// playing them again gives the same game, and shows whether anyone could have made them.
import json { Json }
import ./aim { Aim, BlobSize, Direction, Strength }
import ./game { Blob, Game }
import ./level { Level }

pub type Move = throw(Direction, Strength, BlobSize) | call_goat

// `pause` is the ticks since the move before, not counting any for which the game was at rest.
pub data TimedMove { pause: Size, move: Move }
pub TimedMove is Json { is_saved = true }

pub type Road { pub readonly game: Game, pub readonly moves: List<TimedMove> = [], pause: Size = 0 }
  // The game is just what its moves lead to, in the time since the last of them.
  claim played(@game.level, @moves) is some(moved) and waited(moved, @pause) == some(@game)

pub fn Road.new(level: Level) -> Road { Road { game: Game(level) } }

pub fn Road.make(edit self, move: Move) {
  require is_allowed(@game, move)
  claim @moves == old @moves + [TimedMove { pause: old @pause, move }] and @pause == 0
  claim @game.level == old @game.level

  @moves.push(TimedMove { pause: @pause, move })
  apply(edit @game, move)
  @pause = 0
}

// Returns the blobs that have just landed.
pub fn Road.tick(edit self) -> List<Blob> {
  claim @moves == old @moves and @game.level == old @game.level
  claim @pause == if is_at_rest(old @game) { old @pause } else { old @pause + 1 }

  if is_at_rest(@game) { return [] }
  @pause += 1
  @game.tick()
}

// Goes on until the lava has cooled and the goat has stopped.
pub fn Road.settle(edit self) {
  claim @moves == old @moves and @game.level == old @game.level
  claim is_at_rest(@game) and @pause >= old @pause
  claim waited(old @game, @pause - old @pause) == some(@game)

  while not is_at_rest(@game) { _ = @tick() }
}

pub fn is_at_rest(game: Game) -> Bool {
  claim result
    == (game.blobs.is_empty()
      and (every cell in game.seabed.cells { cell.lava == 0 and cell.heat == 0 })
      and game.stage is not (:cooling | :walking(_, _)))

  game.stage is :building | :judged(_) and game.is_still()
}

fn is_allowed(game: Game, move: Move) -> Bool {
  if move is :call_goat { game.stage is :building } else { game.can_throw() }
}

fn apply(edit game: Game, move: Move) {
  match move {
    :throw(direction, strength, size) => game.throw(Aim { direction, strength, size })
    :call_goat => game.call_goat()
  }
}

// `earlier` has the road as it was just before each move.
pub data Replay { road: Road, earlier: List<Road> }

// Plays the moves again, and goes on until the lava has cooled and the goat has stopped.
pub fn replay(level: Level, moves: [TimedMove]) -> Replay? {
  claim (result is none) == (played(level, moves) is none)
  claim if result is some(Replay { road, earlier }) {
    road.game.level == level
      and road.moves == moves
      and is_at_rest(road.game)
      and leads_up_to(earlier, level, moves)
  }

  var road = Road(level), earlier = List<Road>()
  for at, timed in moves {
    invariant road.game.level == level and road.moves == moves[..at] and road.pause == 0

    while road.pause < timed.pause and not is_at_rest(road.game) { _ = road.tick() }
    if road.pause < timed.pause or not is_allowed(road.game, timed.move) {
      prove played(level, moves[..at]) is some(moved)
        and (road.pause == timed.pause or waited(moved, road.pause + 1) is none)
      proof no_later_move_helps(level, moves, at + 1)
      return none
    }

    earlier.push(road)
    road.make(timed.move)
  }

  road.settle()
  Replay { road, earlier }
}

// Any road's moves can be replayed, and give the very game that waiting would have ended in.
pub proof fn a_replay_ends_as_the_road_would(road: Road) {
  claim if replay(road.game.level, road.moves) returns outcome {
    outcome is some(replayed)
      and is_at_rest(replayed.road.game)
      and waited(road.game, replayed.road.pause - road.pause) == some(replayed.road.game)
  }
}

// With no more throws, the map comes to rest as it is in `ending`. And however long the player
// waits before sending the goat, `ending` is the very game in which it gives its verdict.
pub spec fn always_ends_as(game: Game, ending: Game) -> Bool {
  every pause: Size {
    if waited(game, pause) is some(later) and after_call(later) is some(sent) {
      (not is_at_rest(later) or later.seabed == ending.seabed) and every ticks: Size {
        if waited(sent, ticks) is some(end) and is_at_rest(end) { end == ending }
      }
    }
  }
}

// Sends the goat, if it hasn't been sent, and waits for its verdict.
pub fn Road.finish(edit self) {
  claim @game.stage is :judged(_) and always_ends_as(old @game, @game)

  if @game.stage is :building { @make(:call_goat) }
  spec sent = self
  @settle()
  proof the_time_of_the_call_changes_nothing(old @game, sent.game, @pause - sent.pause, @game)
}

// The game as it is just after the last move, or none if no play could have made these moves.
spec fn played(level: Level, moves: [TimedMove]) -> Game? {
  last = moves.last() else return at_start(level)
  after_move(try waited(try played(level, moves[..moves.size - 1]), last.pause), last.move)
}

// The game some ticks later, or none if it comes to rest sooner.
spec fn waited(game: Game, ticks: Int) -> Game? {
  if ticks <= 0 { game } else { after_tick(try waited(game, ticks - 1)) }
}

spec fn leads_up_to(roads: [Road], level: Level, moves: [TimedMove]) -> Bool {
  roads.size == moves.size and every at, road in roads {
    road.game.level == level and road.moves == moves[..at] and road.pause == moves[at].pause
  }
}

// A recursive spec can only call the game's own code through functions with optional results.
fn at_start(level: Level) -> Game? { Game(level) }

fn after_tick(take game: Game) -> Game? {
  if is_at_rest(game) { return none }
  _ = game.tick()
  game
}

fn after_call(take game: Game) -> Game? {
  game.call_goat()
  game
}

pub fn after_move(take game: Game, move: Move) -> Game? {
  if not is_allowed(game, move) { return none }
  apply(edit game, move)
  game
}

proof fn waits_add_up(game: Game, shorter: Int, longer: Int) {
  about waited(game, shorter), waited(game, longer)
  claim if 0 <= shorter <= longer {
    waited(game, longer)
      == if waited(game, shorter) is some(midway) { waited(midway, longer - shorter) } else { none }
  }

  if 0 <= shorter < longer { waits_add_up(game, shorter, longer - 1) }
}

proof fn no_later_move_helps(level: Level, moves: [TimedMove], count: Int) {
  require 0 <= count <= moves.size and played(level, moves[..count]) is none
  claim played(level, moves) is none

  if count < moves.size { no_later_move_helps(level, moves[..moves.size - 1], count) }
}

proof fn the_time_of_the_call_changes_nothing(game: Game, sent: Game, total: Int, ending: Game) {
  require after_call(game) == some(sent) and total >= 0
  require waited(sent, total) == some(ending) and is_at_rest(ending)
  claim always_ends_as(game, ending)

  prove every pause: Size {
    if waited(game, pause) is some(later) and after_call(later) is some(sent_later) {
      pause <= total
        and waited(sent_later, total - pause) == some(ending)
        and (not is_at_rest(later) or later.seabed == ending.seabed)
    }
  } by {
    a_call_can_wait(game, sent, min(pause, total))
    if waited(sent, pause) is some(midway) { a_still_map_stays(midway, total - pause) }
  }
}

proof fn a_wait_has_one_end(game: Game, one: Int, other: Int) {
  about waited(game, one), waited(game, other)
  claim if 0 <= one < other and waited(game, one) is some(end) and is_at_rest(end) {
    waited(game, other) is none
  }
}

// Calling the goat and then waiting is the same as waiting and then calling it.
proof fn a_call_can_wait(game: Game, sent: Game, ticks: Int) {
  require after_call(game) == some(sent)
  claim if waited(game, ticks) is some(later) and waited(sent, ticks) is some(sent_later) {
    after_call(later) == some(sent_later)
  }

  if ticks > 0 { a_call_can_wait(game, sent, ticks - 1) }
}

proof fn a_still_map_stays(game: Game, ticks: Int) {
  claim if game.is_still() and waited(game, ticks) is some(later) {
    later.is_still() and later.seabed == game.seabed
  }

  if ticks > 0 { a_still_map_stays(game, ticks - 1) }
}
