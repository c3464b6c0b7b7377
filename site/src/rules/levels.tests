import ./aim { Aim, BlobSize }
import ./fixtures { after_the_goat, built, giants_stair, the_shallows, throw_at }
import ./game { Game }
import ./grid { Place }
import ./stars { Star }

// Each blob is left to cool before the next.
fn stars_for(level: Level, blobs: [(Place, BlobSize)]) -> List<Star> {
  road = built(level, blobs.map(((place, size)) => throw_at(place, size)))
  stars.earned(after_the_goat(road.game))
}

const solutions: List<List<(Place, BlobSize)>> = [
  [
    (place_at(13, 7), :large), (place_at(9, 8), :large), (place_at(6, 8), :small),
    (place_at(17, 7), :large),
  ],
  [
    (place_at(6, 7), :large), (place_at(15, 4), :large), (place_at(10, 4), :large),
    (place_at(18, 7), :medium),
  ],
  [
    (place_at(15, 8), :large), (place_at(15, 9), :small), (place_at(8, 8), :large),
    (place_at(12, 8), :large),
  ],
  [
    (place_at(12, 4), :large), (place_at(6, 5), :large), (place_at(17, 6), :large),
    (place_at(14, 4), :large), (place_at(9, 4), :large),
  ],
  [
    (place_at(15, 5), :large), (place_at(9, 7), :large), (place_at(12, 5), :medium),
    (place_at(8, 8), :large), (place_at(17, 6), :large), (place_at(13, 6), :large),
    (place_at(6, 9), :medium),
  ],
  [
    (place_at(7, 8), :medium), (place_at(16, 7), :large), (place_at(12, 5), :large),
    (place_at(10, 6), :large), (place_at(12, 8), :large),
  ],
  [
    (place_at(20, 7), :large), (place_at(22, 9), :large), (place_at(8, 9), :large),
    (place_at(14, 8), :large), (place_at(17, 8), :large), (place_at(6, 9), :large),
    (place_at(22, 5), :large),
  ],
]

test "every crossing can be won with three stars" {
  index = each(0..levels.size)
  expect stars_for(levels[index], solutions[index]) == [:crossing, :par, :masonry]
}

test "no crossing can be won without lava" {
  expect stars_for(levels[each(0..levels.size)], []).is_empty()
}

test "a road of Spits is thrifty, but slow to build and slender" {
  spits: List<(Place, BlobSize)> = [
    (15, 7), (15, 7), (13, 8), (13, 8), (10, 8), (8, 8), (10, 8), (6, 8), (8, 8),
  ].map(((column, row)) => (place_at(column, row), BlobSize.small))
  expect stars_for(the_shallows, spits) == [:crossing]
}

test "par earns its star, and one more throw loses that star alone" {
  wasted: List<(Place, BlobSize)> = [(place_at(10, 0), :small), (place_at(10, 0), :small)]
  expect stars_for(the_shallows, wasted[..1] + solutions[0]) == [:crossing, :par, :masonry]
  expect stars_for(the_shallows, wasted + solutions[0]) == [:crossing, :masonry]
}

test "a heap that's taller than the volcano doesn't run onto it" {
  var game = Game(each(the_shallows, giants_stair))
  while game.can_throw() { game.throw(Aim { direction: 0, strength: 0, size: :large }) }
  while not game.is_still() {
    _ = game.tick()
    expect game.seabed.cells.filter(cell => cell.is_volcano).sum(cell => cell.lava + cell.rock) == 0
  }

  expect game.seabed.cells.sum(cell => cell.rock) == game.level.supply
}
