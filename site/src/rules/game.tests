import ./aim { BlobSize }
import ./fixtures { strait }
import ./grid { place_at }

fn at_the_gap(size: BlobSize) -> Aim { Aim { size }.toward(place_at(7, 9)) }

fn Game.wait(edit self, ticks: Int) {
  for _ in 0..ticks { _ = @tick() }
}

test "when the lava runs out, the goat waits for it to cool and then crosses" {
  var game = Game(strait(30))
  game.throw(at_the_gap(:medium))
  game.wait(15)
  expect game.stage is :cooling
  game.wait(100)
  expect game.verdict() is some(trek) and trek.has_crossed and trek.steps() == 7
}

test "the goat stays home while there's lava left, unless it's called" {
  var game = Game(strait(40))
  game.throw(at_the_gap(:medium))
  game.wait(100)
  expect game.stage is :building
  game.call_goat()
  game.wait(20)
  expect game.verdict()?.has_crossed == some(true) and not game.can_throw()
}

test "the last blob is whatever is left" {
  var game = Game(strait(25))
  game.throw(at_the_gap(:large))
  game.throw(at_the_gap(:large))
  expect game.blobs.map(blob => blob.units) == [25] and game.reserve == 0
}

test "after the goat is sent too early, building can go on" {
  var game = Game(strait(60))
  game.call_goat()
  game.wait(2)
  expect not game.can_throw()
  game.wait(20)
  expect game.verdict() is some(trek) and not trek.has_crossed and trek.steps() == 2
  game.throw(at_the_gap(:medium))
  expect game.stage is :building and game.reserve == 30
}

test "however the throws overlap, the goat gives a verdict on rock that adds up" (
  throws: [(Aim, Bool); 4],
) {
  var game = Game(strait(150))
  for (aim, pauses) in throws {
    game.throw(aim)
    if pauses { game.wait(5) }
  }

  game.call_goat()
  game.wait(200)
  expect game.verdict() is not none
  expect game.seabed.cells.sum(cell => cell.rock) == 150 - game.reserve
}
