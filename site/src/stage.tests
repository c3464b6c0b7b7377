import test_tabs { TestColor, wait }
import ./playing { choose_crossing, color_at, open_game, sea, spot }
import ./rules/grid { Point, center, columns, place_at, rows }
import ./rules/levels { levels }

with test_tabs

// Coral is pink, unlike the sea, the land and the rock of a road.
fn is_coral(color: TestColor) -> Bool { color.r > max(170, color.g + 50) and color.b > color.g }

test "there's something other than open sea past the east edge of the map" {
  tab = open_game()
  edge = spot(tab, 22, 11, 0)
  expect List.filled_by(20, x => color_at(tab, edge + Point { x: F64(20 + x) })).any(is_coral)
}

test "in any window, each side of the map has a reef on the canvas, and its cells show in full" {
  set_time_limit(240s)
  (width, height, shown_relief) =
    each((1280, 800, 1.0), (390, 800, 1.0), (640, 360, 1.0), (900, 700, 0.15))
  tab = open_game(width: width, height: height)

  // This crossing is deep all round, so its cells are drawn the farthest toward the front.
  level = levels[4]
  choose_crossing(tab, level.name)
  if shown_relief < 1.0 { tab.press("h") }
  wait(1s)
  box = tab.bounding_box(sea)
  (camera, cells) = (Camera(box.width, box.height, relief: shown_relief), level.cells())
  north_and_south = [0, 6, 11, 16, columns - 1].flat_map(column => [
    (place_at(column, 0), xy(0.0, -1.0)),
    (place_at(column, rows - 1), xy(0.0, 1.0)),
  ])
  west_and_east = [0, 1, 10, 11, rows - 1].flat_map(row => [
    (place_at(0, row), xy(-1.0, 0.0)),
    (place_at(columns - 1, row), xy(1.0, 0.0)),
  ])
  for (place, outward) in north_and_south + west_and_east {
    (bed, step) = (camera.project(center(place), F64(cells[place].ground)), camera.offset(outward))
    for share in [0.0, 0.35] { expect not is_coral(color_at(tab, bed + step * share)) }
    expect List
      .filled_by(24, at => bed + step * (0.5 + F64(at) * 0.07))
      .filter(at => 0.0 <= at.x < box.width and camera.horizon() < at.y < box.height - 1.0)
      .any(at => is_coral(color_at(tab, at)))
  }
}
