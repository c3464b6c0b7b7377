import ./aim { BlobSize }
import ./fixtures { built, strait, the_shallows, white_cliffs }
import ./stars { broad_columns }

fn foreseen(road: Road, direction: Int, strength: Int, size: BlobSize) -> Forecast {
  foresee(road, Aim { direction, strength, size }) else panic("a throw is allowed")
}

// How many cells would be wet, dry but not broad, and broad.
fn Forecast.tally(self) -> List<Int> {
  Fate.all.map(fate => Int(@gains.count(gain => gain.fate == fate)))
}

test "a first throw into The Shallows" {
  whopper = foreseen(Road(the_shallows), 4, 48, :large)
  expect whopper.tally() == [12, 9, 2] and whopper.gap.size == 7
  spit = foreseen(Road(the_shallows), 4, 48, :small)
  expect spit.tally() == [6, 1, 0] and spit.gap.size == 11
}

test "lava that's still in the air is part of the forecast" {
  (cools, broad, marked) = each((true, 12, 25), (false, 20, 63))
  var road = Road(white_cliffs)
  for (direction, strength) in [(19, 16), (11, 36)] {
    road.make(:throw(direction, strength, :large))
    if cools { road.settle() }
  }

  forecast = foreseen(road, 8, 51, :large)
  expect forecast.gap.is_empty() and not forecast.ending.is_won()
  expect broad_columns(forecast.ending.seabed) == broad and forecast.gains.size == marked
}

test "a last blob is foreseen as short as it would be" {
  road = built(the_shallows, [(4, 48, :large), (14, 26, :large), (3, 68, :large)])
  forecast = foreseen(road, 23, 12, :large)
  expect road.game.reserve == 60 and forecast.gains.size == 22
  expect forecast.ending.seabed.cells.sum(cell => cell.rock) == 270
}

type Wait = Int where 0 <= it <= 70

fn wait(edit game: Game, ticks: Int) {
  for _ in 0..ticks { _ = game.tick() }
}

test "whatever came before, and whenever the goat is sent, a throw ends as it was foreseen" (
  earlier: [(Aim, Bool, Wait); 2],
  aim: Aim,
  pause: Wait,
) {
  var road = Road(strait(120))
  for (thrown, calls_goat, ticks) in earlier {
    if road.game.can_throw() {
      road.make(:throw(thrown.direction, thrown.strength, thrown.size))
    }

    if calls_goat and road.game.stage is :building { road.make(:call_goat) }
    for _ in 0..ticks { _ = road.tick() }
  }

  var game = copy road.game
  game.throw(aim)
  forecast = foresee(road, aim) else {
    expect game == road.game
    return
  }

  wait(edit game, pause)
  game.call_goat()
  wait(edit game, 200)
  expect game == forecast.ending
}
