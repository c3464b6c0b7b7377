import ../rules/fixtures { flat, middle }
import ../rules/goat { try_crossing }
import ../rules/grid { place_at }
import ../rules/seabed { Seabed }

// The goat can get to two cells, which are 7 and 8 high. A third cell is next to both.
fn tags_beside(height: Int) -> List<Text> {
  var cells = flat(-3)
  cells[middle].ground = 7
  cells[middle + 1].ground = 8
  cells[place_at(12, 8)].ground = height
  least_rises(try_crossing(Seabed(cells), middle, 0).steep_steps).values().map(tag_text)
}

test tags_beside {
  20 => ["↑12"]
  11 => ["↑3"]
  10 => []
  5  => []
  4  => ["↓3"]
  1  => ["↓6"]
  0  => []
}
