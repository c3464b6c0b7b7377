// The grid of hexagons. Cells lie in rows from west to east, and each odd row is shifted half a
// cell to the east.

pub const columns = 23
pub const rows = 15
pub const cell_count = columns * rows

// The distance between rows, where the distance between neighbors is 1.
pub const row_spacing = 0.8660254037844386

// Cells are numbered in reading order.
pub type Place = Int where 0 <= it < cell_count

// A position on the map, with x to the east and y to the south.
pub data Point { x: F64 = 0.0, y: F64 = 0.0 }
pub Point is vector

pub fn Point.length(self) -> F64 { @x.hypot(@y) }

pub fn Point.at_angle(radians: F64) -> Point { Point { x: radians.cos(), y: radians.sin() } }

pub fn place_at(column: Int, row: Int) -> Place {
  require 0 <= column < columns and 0 <= row < rows

  row * columns + column
}

fn row_of(place: Place) -> Int { place / columns }

// How far east a cell is, in half cells.
fn easting(place: Place) -> Int { 2 * (place % columns) + row_of(place) % 2 }

pub spec fn are_adjacent(a: Place, b: Place) -> Bool {
  across = (easting(a) - easting(b)).abs()
  down = (row_of(a) - row_of(b)).abs()
  (down == 0 and across == 2) or (down == 1 and across == 1)
}

pub fn neighbors(place: Place) -> List<Place> {
  claim every other: Place { result.has(other) == are_adjacent(place, other) }

  (column, row) = (place % columns, row_of(place))
  shift = row % 2
  var found = List<Place>()
  if column < columns - 1 { found.push(place + 1) }
  if column > 0 { found.push(place - 1) }
  if row > 0 and column + shift < columns { found.push(place - columns + shift) }
  if row < rows - 1 and column + shift > 0 { found.push(place + columns + shift - 1) }
  if row < rows - 1 and column + shift < columns { found.push(place + columns + shift) }
  if row > 0 and column + shift > 0 { found.push(place - columns + shift - 1) }
  found
}

pub fn center(place: Place) -> Point {
  Point { x: F64(easting(place)) / 2.0, y: F64(row_of(place)) * row_spacing }
}

// The cell that holds a point, or the closest one if the point is off the grid.
pub fn nearest(point: Point) -> Place {
  var best: Place = 0
  for place in 0..cell_count {
    if (center(place) - point).length() < (center(best) - point).length() { best = place }
  }

  best
}
