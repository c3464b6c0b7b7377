import ./aim { Aim, BlobSize }
import ./fixtures { giants_stair, the_shallows }
import ./game { Game }
import ./stars { Star }

// Each throw is a column, a row and a size. It's left to cool before the next.
fn play(level: Level, throws: [(Int, Int, BlobSize)]) -> List<Star> {
  var game = Game(level)
  for (column, row, size) in throws {
    game.throw(Aim { size }.toward(place_at(column, row)))
    while not game.is_still() { _ = game.tick() }
  }

  game.call_goat()
  while game.verdict() is none { _ = game.tick() }
  stars.earned(game)
}

const solutions: List<List<(Int, Int, BlobSize)>> = [
  [(13, 7, :large), (9, 8, :large), (6, 8, :small), (17, 7, :large)],
  [(6, 7, :large), (15, 4, :large), (10, 4, :large), (18, 7, :medium)],
  [(15, 8, :large), (15, 9, :small), (8, 8, :large), (12, 8, :large)],
  [(12, 4, :large), (6, 5, :large), (17, 6, :large), (14, 4, :large), (9, 4, :large)],
  [
    (15, 5, :large), (9, 7, :large), (12, 5, :medium), (8, 8, :large), (17, 6, :large),
    (13, 6, :large), (6, 9, :medium),
  ],
  [(7, 8, :medium), (16, 7, :large), (12, 5, :large), (10, 6, :large), (12, 8, :large)],
  [
    (20, 7, :large), (22, 9, :large), (8, 9, :large), (14, 8, :large), (17, 8, :large),
    (6, 9, :large), (22, 5, :large),
  ],
]

test "every crossing can be won with three stars" {
  index = each(0..levels.size)
  expect play(levels[index], solutions[index]) == [:crossing, :par, :masonry]
}

test "no crossing can be won without lava" {
  expect play(levels[each(0..levels.size)], []).is_empty()
}

test "a road of Spits is thrifty, but slow to build and slender" {
  spits: List<(Int, Int, BlobSize)> = [
    (15, 7), (15, 7), (13, 8), (13, 8), (10, 8), (8, 8), (10, 8), (6, 8), (8, 8),
  ].map(((column, row)) => (column, row, BlobSize.small))
  expect play(the_shallows, spits) == [:crossing]
}

test "par earns its star, and one more throw loses that star alone" {
  wasted: List<(Int, Int, BlobSize)> = [(10, 0, :small), (10, 0, :small)]
  expect play(the_shallows, wasted[..1] + solutions[0]) == [:crossing, :par, :masonry]
  expect play(the_shallows, wasted + solutions[0]) == [:crossing, :masonry]
}

test "a heap that's taller than the volcano doesn't run onto it" {
  var game = Game(each(the_shallows, giants_stair))
  while game.can_throw() { game.throw(Aim { direction: 0, strength: 0, size: :large }) }
  while not game.is_still() {
    _ = game.tick()
    expect game.seabed.cells.filter(cell => cell.is_volcano).sum(cell => cell.lava + cell.rock) == 0
  }

  expect game.seabed.cells.sum(cell => cell.rock) == game.level.supply
}
