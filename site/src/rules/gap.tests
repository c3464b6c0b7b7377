import ./fixtures { flat, middle, rough, the_trench }
import ./grid { place_at }

test "in The Trench, the gap goes round by the narrow place, though straight across is shorter" {
  var game = Game(the_trench)
  game.call_goat()
  while game.verdict() is none {
    expect revealed(game).is_empty()
    _ = game.tick()
  }

  gap = revealed(game)
  expect gap.size == 18 and gap.has(place_at(11, 3))
  expect gap.sum(place => 1 - game.seabed.cells[place].ground) == 66
}

test "of two chains with the same fill, the one with fewer wet cells is taken" {
  (start, goal) = each((middle - 1, middle + 1), (middle + 1, middle - 1))
  (depth, cost) = each((1, Cost { fill: 2, wet_cells: 1 }), (2, Cost { fill: 2, wet_cells: 2 }))
  var cells = flat(0)
  cells[start].ground = 1
  cells[goal].ground = 1
  cells[middle].ground = -depth
  expect cheapest(Seabed(cells), start, goal)?.cost == some(cost)
}

test "a chain goes over any cliff, but round the volcano" {
  var cells = flat(-3)
  for at, ground in [1, 99, 1] { cells[middle + at].ground = ground }
  expect cheapest(Seabed(cells), middle, middle + 2)?.cost == some(Cost {})
  cells[middle + 1].is_volcano = true
  expect cheapest(Seabed(cells), middle, middle + 2)?.cost == some(Cost { fill: 8, wet_cells: 2 })
}

// The proof is only about searches that end.
test "on rough ground, the search ends, and costs the same in either direction" (
  seed: u16,
  start: Place,
  goal: Place,
) {
  seabed = Seabed(rough(seed, -9, 6))
  expect cheapest(seabed, start, goal) is some(there)
    and cheapest(seabed, goal, start)?.cost == some(there.cost)
}
