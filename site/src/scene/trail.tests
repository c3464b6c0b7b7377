import ../rules/fixtures { flat, middle, rough }
import ../rules/goat { try_crossing }
import ../rules/grid { place_at }
import ../rules/level { goat_home }
import ../rules/levels { levels }
import ../rules/seabed { Seabed }
import ./goat as figure

// The goat can get to two cells, which are 7 and 8 high. A third cell is next to both.
fn tags_beside(height: Int) -> List<Text> {
  var cells = flat(-3)
  cells[middle].ground = 7
  cells[middle + 1].ground = 8
  cells[place_at(12, 8)].ground = height
  least_rises(try_crossing(Seabed(cells), middle, 0).steep_steps).values().map(tag_text)
}

test tags_beside {
  20 => ["↑12"]
  11 => ["↑3"]
  10 => []
  5  => []
  4  => ["↓3"]
  1  => ["↓6"]
  0  => []
}

test "wherever the goat fails, each tag is on the canvas, and clear of the goat, heading and others" (
  seed: u16,
) {
  set_time_limit(120s)
  level = levels[Int(seed) % levels.size]
  var cells = level.cells()
  for place, heap in rough(seed, 0, 2 + Int(seed) % 3) {
    cells[place].rock = max(0, heap.ground - cells[place].ground)
  }

  trek = try_crossing(Seabed(cells), goat_home, level.goal)
  (looks, end) = (cells.map(cell => Look(cell)), trek.path[trek.steps()])

  // These are the canvases of windows that are 390 by 800, 375 by 553, 640 by 360 and 1280 by 800.
  for (width, height) in [(390.0, 555.0), (375.0, 308.0), (640.0, 197.0), (1280.0, 685.0)] {
    camera = Camera(width, height)
    heading = Patch { ..camera.canvas(), height: 45 }
    var taken: List<Patch> = [heading, figure.stuck_patch(camera, end, looks[end])]
    for tag in lay_out_tags(camera, trek.steep_steps, looks, taken) {
      expect camera.canvas().holds(tag.patch)
      expect not taken.any(other => other.overlaps(tag.patch))
      taken.push(tag.patch)
    }
  }
}
