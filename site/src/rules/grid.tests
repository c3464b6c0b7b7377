expect neighbors(place_at(5, 5)).size == 6
expect neighbors(place_at(0, 0)).sorted() == [place_at(1, 0), place_at(0, 1)]

test "a cell's neighbors are the cells whose centers are 1 away" (place: Place) {
  for other in 0..cell_count {
    distance = (center(place) - center(other)).length()
    expect neighbors(place).has(other) == distance.is_near(1.0, 0.001)
  }
}

test "a point near a cell's center is in that cell" (place: Place) {
  expect nearest(center(place) + Point { x: 0.3, y: -0.3 }) == place
}

test "a point off the grid goes to the closest edge" {
  expect nearest(Point { x: -4.0, y: -9.0 }) == place_at(0, 0)
  expect nearest(Point { x: 30.0, y: 7.0 * row_spacing }) == place_at(22, 7)
}
