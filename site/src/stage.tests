import test_tabs { TestColor, wait }
import ./canvas_helpers { camera_of, cells_with, coat_above, color_at, goat_white, spot }
import ./page_helpers { choose_crossing, open_game, set_aim }
import ./rules/aim { Aim }
import ./rules/fixtures { serpents_back, the_shallows }
import ./rules/forecast { Fate, foresee }
import ./rules/grid { Point, center, columns, place_at, rows }
import ./rules/road { Road }

with test_tabs

// Coral is a dusky mauve, unlike the sea, the land and the rock of a road.
fn is_coral(color: TestColor) -> Bool { color.r > max(88, color.g + 25) and color.b > color.g }

test "there's something other than open sea past the east edge of the map" {
  tab = open_game()
  edge = spot(tab, 22, 11, 0)
  past_the_edge = List.filled_by(20, x => color_at(tab, edge + Point { x: F64(20 + x) }))
  expect past_the_edge.any(is_coral)

  // None of it is as bright as the shallows, where a road goes.
  shallows = color_at(tab, spot(tab, 12, 8, -2))
  expect past_the_edge.all(color => max(color.r, max(color.g, color.b)) < shallows.g - 40)
}

test "in any window, each side of the map has a reef on the canvas, and its cells show in full" {
  set_time_limit(240s)
  (width, height, has_ruler) =
    each((1280, 800, false), (390, 800, false), (640, 360, false), (900, 700, true))
  tab = open_game(width: width, height: height)

  // This crossing is deep all round, so its cells are drawn the farthest toward the front.
  level = serpents_back
  choose_crossing(tab, level.name)

  // With the ruler on, a forecast's long label would lie on the reef where it's sampled.
  if has_ruler {
    for key in ["h", "f"] { tab.press(key) }
  }

  wait(1s)
  (camera, cells) = (camera_of(tab, has_ruler: has_ruler), level.cells())
  north_and_south = [0, 6, 11, 16, columns - 1].flat_map(column => [
    (place_at(column, 0), xy(0.0, -1.0)),
    (place_at(column, rows - 1), xy(0.0, 1.0)),
  ])
  west_and_east = [0, 1, 10, 11, rows - 1].flat_map(row => [
    (place_at(0, row), xy(-1.0, 0.0)),
    (place_at(columns - 1, row), xy(1.0, 0.0)),
  ])
  for (place, outward) in north_and_south + west_and_east {
    (bed, step) = (camera.project(center(place), F64(cells[place].ground)), camera.offset(outward))
    for share in [0.0, 0.35] { expect not is_coral(color_at(tab, bed + step * share)) }
    expect List
      .filled_by(24, at => bed + step * (0.5 + F64(at) * 0.07))
      .filter(at => 0.0 <= at.x < camera.size.x and camera.horizon() < at.y < camera.size.y - 1.0)
      .any(at => is_coral(color_at(tab, at)))
  }
}

const ripple_blue = TestColor { r: 143, g: 243, b: 255, a: 255 }
const outline_white = TestColor { r: 255, g: 255, b: 255, a: 255 }
const column_green = TestColor { r: 196, g: 255, b: 112, a: 255 }

test "each cell that would gain rock has the mark of its fate, until the forecast is turned off" {
  set_time_limit(240s)
  road = Road(the_shallows)
  foreseen =
    foresee(road, Aim { direction: 4, strength: 48, size: :large }) else panic("there's lava")
  tab = open_game(width: 1280, height: 800)
  set_aim(tab, 4, 48, :large)
  wait(250ms)
  for (fate, ink, x) in [
    (Fate.wet, ripple_blue, 0.38),
    (Fate.dry, outline_white, 0.4),
    (Fate.broad, column_green, 0.29),
  ] {
    expect cells_with(tab, road.game, ink, Point { x })
      == foreseen.gains.filter(gain => gain.fate == fate).map(gain => gain.place)
  }

  tab.press("f")
  wait(250ms)
  expect cells_with(tab, road.game, outline_white, Point { x: 0.4 }).is_empty()
}

test "neither the marks nor the label hide the goat at home" {
  set_time_limit(180s)
  tab = open_game(width: 390, height: 800)
  tab.set_reduced_motion(true)
  set_aim(tab, -40, 60, :large)
  wait(250ms)
  coat = coat_above(tab, spot(tab, 3, 9, 2))
  expect coat.size >= 25
  for (direction, strength) in [(70, 0), (70, 5), (45, 12), (30, 18)] {
    set_aim(tab, direction, strength, :large)
    wait(250ms)
    expect coat.all(at => color_at(tab, at) == goat_white)
  }
}
