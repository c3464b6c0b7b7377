import ./cell { Cell }
import ./fixtures {
  Throw, after_the_goat, built, flat, middle, rough, the_shallows, the_trench, throws_to_the_cliffs,
  trek_of, white_cliffs,
}
import ./goat { try_crossing }
import ./level { Level }
import ./stars { earned }

fn climb_over(heights: [Int]) -> Int {
  var cells = flat(-3)
  for at, height in heights { cells[at].rock = height + 3 }
  climb_along(Seabed(cells), List.filled_by(heights.size, at => Place(at)))
}

test climb_over {
  [2, 1, 3, 3, 2, 3] => 3
  [5, 3, 3, 1]       => 0
  [4]                => 0
}

fn walk(cells: List<Cell>, goal: Place) -> List<Place> {
  try_crossing(Seabed(cells), middle, goal).path
}

// The goal is two steps from the middle, by way of either of two cells.
test "of two ways that are as short, the goat avoids the hump or the dip" {
  (uneven, level) = each((middle + 1, middle + 24), (middle + 24, middle + 1))
  var cells = flat(3)
  cells[uneven].ground = each(1, 2, 4, 5)
  expect walk(cells, middle + 25) == [middle, level, middle + 25]
}

test "it goes over a hump if the way round is longer" {
  var cells = flat(1)
  cells[middle + 1].rock = 2
  expect walk(cells, middle + 2) == [middle, middle + 1, middle + 2]
}

fn steps_climb_and_stars(level: Level, throws: [Throw]) -> (Int, Int, Int) {
  game = after_the_goat(built(level, throws).game)
  trek = trek_of(game)
  (trek.steps(), climb_along(game.seabed, trek.path), earned(game).size)
}

test steps_climb_and_stars {
  the_shallows, [(4, 48, :large), (12, 31, :large), (23, 12, :large), (3, 68, :large)]  => (17, 3, 3)
  the_shallows, [(4, 48, :large), (23, 12, :small), (14, 26, :large), (3, 68, :large)]  => (17, 5, 3)
  white_cliffs, [(4, 58, :large), (10, 41, :large), (11, 59, :large), (16, 21, :large)] => (16, 7, 2)
}

test "the goat adds no step to a road where one more would save a climb of 1" {
  (steps, climb, _) = steps_climb_and_stars(the_shallows, [
    (11, 29, :large), (5, 71, :large), (5, 48, :large), (20, 12, :large),
  ])
  expect steps == 17 and climb == 4
}

test "the goat adds no step in The Trench, where two more would save a climb of 3" {
  (steps, climb, stars) = steps_climb_and_stars(the_trench, [
    (-10, 41, :large), (-11, 13, :large), (0, 65, :large), (-8, 51, :large), (-6, 33, :large),
  ])
  expect stars > 0 and steps == 21 and climb == 7
}

test "a goat that fails at the cliffs walks a fixed path to their foot, and blames four cells" {
  trek = trek_of(after_the_goat(built(white_cliffs, throws_to_the_cliffs).game))
  expect trek.path == [210, 188, 189, 190, 191, 192, 193, 194, 195, 196, 197, 198, 199, 200]
  expect Set.of(trek.steep_steps.map(step => step.to)).size == 4
}

// A plain model on bare ground. It lengthens every walk a step at a time, keeping the least climb
// to each cell, until one gets to the goal.
fn fewest_steps_then_least_climb(cells: [Cell], goal: Place) -> (Int, Int)? {
  var climbs = Map<Place, Int>(), seen = Set.of([middle])
  climbs[middle] = 0
  for steps in 0..cell_count {
    if climbs.get(goal) is some(climb) { return (steps, climb) }
    var next = Map<Place, Int>()
    for from, climb in climbs {
      for to in neighbors(from) {
        rise = cells[to].ground - cells[from].ground
        if cells[to].ground <= 0 or rise.abs() > 2 { continue }
        total = climb + max(0, rise)
        next[to] = min(total, next.get(to) else total)
      }
    }

    if next.keys().count(place => seen.add(place)) == 0 { break }
    climbs = next
  }

  none
}

test "on rough ground, it crosses as a plain model does, or fails by the survey's own path" (
  seed: u16,
  goal: Place,
) {
  var cells = rough(seed, 0, 4 + Int(seed) % 4)
  cells[middle].ground = 3
  seabed = Seabed(cells)
  trek = try_crossing(seabed, middle, goal)
  if trek.has_crossed {
    expect fewest_steps_then_least_climb(cells, goal)
      == some((trek.steps(), climb_along(seabed, trek.path)))
  } else {
    expect fewest_steps_then_least_climb(cells, goal) is none
    distances = survey.distances_from(seabed, middle)
    expect trek.path == survey.path_to(seabed, distances, middle, trek.path[trek.steps()])
  }
}
