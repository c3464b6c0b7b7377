import ./cell { Grain }
import ./fixtures { flat, middle, rough }
import ./grid { place_at }

test "a blob on level ground spreads evenly, one cell at a time" {
  var seabed = Seabed(flat(1))
  seabed.pour(middle, 70)
  seabed.flow()
  expect seabed.cells[middle].lava == 28
  expect neighbors(middle).all(place => seabed.cells[place].lava == 7)
}

test "a drop of lava takes the steepest way down" {
  var cells = flat(5)
  cells[middle + 1].ground = 3
  cells[middle - 1].ground = 1
  var seabed = Seabed(cells)
  seabed.pour(middle, 1)
  seabed.flow()
  expect seabed.cells[middle - 1].lava == 1
}

test "lava in a corner stays on the map" {
  var seabed = Seabed(flat(-5))
  seabed.pour(place_at(0, 0), 70)
  for _ in 0..20 { seabed.flow() }
  expect seabed.cells.sum(cell => cell.lava) == 70
  expect seabed.cells[place_at(22, 0)].lava == 0
}

test "hot lava warms the pool that it joins" {
  pool = Cell { ground: 0, lava: 3, heat: 600 }
  expect pool.with_lava(1, 1000).heat == 700
}

fn Seabed.pour_and_wait(edit self, place: Place, amount: Units) {
  @pour(place, amount)
  while not @is_cool() { @tick() }
}

test "in the sea, a flow's edge hardens while its middle is still molten" {
  var seabed = Seabed(flat(-3))
  seabed.pour(middle, 70)
  for _ in 0..6 { seabed.tick() }
  expect seabed.cells[middle + 2].rock > 0
  expect seabed.cells[middle].rock == 0 and seabed.cells[middle].lava > 0
}

test "the sea holds a flow in, so it piles higher than it does on land" {
  var sea = Seabed(flat(-9)), land = Seabed(flat(1))
  sea.pour_and_wait(middle, 70)
  land.pour_and_wait(middle, 70)
  expect sea.cells.count(cell => cell.rock > 0) < land.cells.count(cell => cell.rock > 0)
  expect sea.cells[middle].rock > land.cells[middle].rock
}

test "a blob that's chilled at the mouth of a cove keeps the next flow in" {
  mouth = middle + 1
  var cells = flat(-3)
  cells[middle].ground = -2
  for place in neighbors(middle) {
    if place != mouth { cells[place].ground = 20 }
  }

  var open = Seabed(cells), dammed = Seabed(cells)
  open.pour_and_wait(middle, 3)
  expect open.cells[middle].rock == 2 and open.cells[mouth].rock == 1

  dammed.pour_and_wait(mouth, 10)
  before = dammed.cells[middle].rock
  dammed.pour_and_wait(middle, 3)
  expect dammed.cells[middle].rock == before + 3
}

test "columns are broad in a flow's sheltered middle, and slender at its edge" {
  var seabed = Seabed(flat(-3))
  seabed.pour_and_wait(middle, 70)
  expect seabed.cells[middle].grain == :broad
  expect seabed.cells[middle + 2].rock > 0 and seabed.cells[middle + 2].grain == :slender
}

test "a cell's columns are its top layer's, whether that's broader or more slender" {
  var cells = flat(40)
  cells[middle].ground = 1
  var well = Seabed(cells)
  var grains = List<Grain>()
  for depth in [10, 1, 1, 10] {
    well.pour_and_wait(middle, depth)
    grains.push(well.cells[middle].grain)
  }

  expect grains == [:broad, :medium, :medium, :broad]
}

test "the sea next door chills lava, however far below it is" {
  height = each(1, 7, 40)
  var inland = flat(height)
  inland[middle].lava = 2
  var shore = copy inland
  shore[middle + 1].ground = -1
  expect cooling.heat_loss(shore, middle) > cooling.heat_loss(inland, middle)
}

test "a thin flow that the sea chills buries a broad column" {
  var cells = flat(0)
  cells[middle] = Cell { ground: -3, rock: 4, grain: :broad }
  var seabed = Seabed(cells)
  seabed.pour_and_wait(middle, 1)
  expect seabed.cells[middle] == Cell { ground: -3, rock: 5, grain: :slender }
}

test "on any ground, all the lava has turned to cool rock within 70 ticks" (
  seed: u16,
  places: [Place; 3],
) {
  var seabed = Seabed(rough(seed, -9, 6))
  for place in places { seabed.pour(place, 70) }
  for _ in 0..70 { seabed.tick() }
  expect seabed.is_cool() and seabed.cells.sum(cell => cell.rock) == 210
}
