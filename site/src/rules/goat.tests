import ./cell { Cell }
import ./fixtures { flat, middle, rough }
import ./grid { place_at }

// A straight road eastward from the middle of a sea.
fn road(heights: [Int]) -> List<Cell> {
  var cells = flat(-3)
  for at, height in heights { cells[middle + at].rock = height + 3 }
  cells
}

fn try_road(cells: List<Cell>, length: Int) -> Trek {
  try_crossing(Seabed(cells), middle, middle + length - 1)
}

test "the goat manages steps of 2, up and down" {
  trek = try_road(road([1, 3, 5, 3]), 4)
  expect trek.has_crossed and trek.path == [middle, middle + 1, middle + 2, middle + 3]
}

test "a step of 3 stops it, up or down, and is revealed" {
  rise = each(-3, 3)
  trek = try_road(road([4, 4, 4 + rise, 4]), 4)
  expect not trek.has_crossed and trek.path == [middle, middle + 1]
  expect trek.steep_steps == [SteepStep { from: middle + 1, to: middle + 2, rise }]
}

test "rock that's awash stops it, and isn't called steep" {
  trek = try_road(road([1, 1, 0, 1]), 4)
  expect not trek.has_crossed and trek.steps() == 1 and trek.steep_steps.is_empty()
}

test "it won't walk on warm rock, or set out from it" {
  var cells = road([1, 1, 1])
  cells[middle + each(0..3)].heat = 1
  expect not try_road(cells, 3).has_crossed
}

test "it goes round a pillar" {
  var cells = flat(1)
  cells[middle + 1].rock = 3
  trek = try_road(cells, 3)
  expect trek.has_crossed and trek.steps() == 3
}

test "on rough ground, each step that's revealed is too steep" (seed: u16) {
  seabed = Seabed(rough(seed, 0, 7))
  trek = try_crossing(seabed, place_at(2, 7), place_at(20, 7))
  for step in trek.steep_steps {
    (from, to) = (seabed.cells[step.from].ground, seabed.cells[step.to].ground)
    expect from > 0 and to > 0 and step.rise == to - from and step.rise.abs() > 2
  }
}

test "from a pit, it reveals all six walls" {
  var cells = flat(5)
  cells[middle].ground = 1
  trek = try_road(cells, 3)
  expect trek.steep_steps.map(step => step.to).sorted() == neighbors(middle).sorted()
}

// A plain flood over bare ground, which shares nothing with the survey.
fn flood(cells: [Cell], start: Place) -> Set<Place> {
  var reached = Set.of([start]), waiting: List<Place> = [start]
  while waiting.pop() is some(from) {
    for to in neighbors(from) {
      is_easy = cells[to].ground > 0 and (cells[to].ground - cells[from].ground).abs() <= 2
      if is_easy and reached.add(to) { waiting.push(to) }
    }
  }

  reached
}

test "on rough ground, it gets as near to the flag as it can" (seed: u16, goal: Place) {
  var cells = rough(seed, 0, 7)
  cells[middle].ground = 4
  end = try_crossing(Seabed(cells), middle, goal).path.last() else panic("a path has a start")
  distance = (center(end) - center(goal)).length()
  for place in flood(cells, middle) { expect distance <= (center(place) - center(goal)).length() }
}
