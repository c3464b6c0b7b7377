import ./grid { cell_count, neighbors, place_at }
import ./levels { levels }

expect Aim { direction: 0, strength: 0 }.landing() == place_at(4, 6)
expect Aim { direction: 0, strength: 90 }.landing() == place_at(22, 6)
expect Aim { direction: 60, strength: 10 }.landing() == place_at(4, 10)

test "every cell east of the volcano can be hit" {
  for place in 0..cell_count {
    if center(place).x >= 3.5 { expect Aim {}.toward(place).landing() == place }
  }
}

// The proof that lava keeps off the volcano rests on this, so it tries every aim that there is.
test "no throw lands on the volcano" {
  set_time_limit(120s)
  cone = (neighbors(volcano) + [volcano]).sorted()
  for level in levels {
    for place, cell in level.cells() { expect cell.is_volcano == cone.has(place) }
  }

  for direction in -90..=90 {
    for strength in 0..=100 { expect not cone.has(Aim { direction, strength }.landing()) }
  }
}
