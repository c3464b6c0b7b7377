import ./grid { cell_count, neighbors, place_at }

expect Aim { direction: 0, strength: 0 }.landing() == place_at(4, 6)
expect Aim { direction: 0, strength: 90 }.landing() == place_at(22, 6)
expect Aim { direction: 60, strength: 10 }.landing() == place_at(4, 10)

test "every cell east of the volcano can be hit" {
  for place in 0..cell_count {
    if center(place).x >= 3.5 { expect Aim {}.toward(place).landing() == place }
  }
}

test "no throw lands on the volcano" (aim: Aim) {
  expect aim.landing() != volcano and not neighbors(volcano).has(aim.landing())
}
