// Tests of how the map is drawn: the reef, lava, rock, the target and the flag.
import test_tabs { TestColor, wait }
import ./canvas_helpers { camera_of, click_at, color_at, point_at, spot }
import ./page_helpers { choose_crossing, lob_at, open_game, text_of }
import ./rules/aim { BlobSize }
import ./rules/fixtures { serpents_back }
import ./rules/grid { Point, center, columns, place_at, rows }

with test_tabs

// Coral is a dusky mauve, unlike the sea, the land and the rock of a road.
fn is_coral(color: TestColor) -> Bool { color.r > max(88, color.g + 25) and color.b > color.g }

test "there's something other than open sea past the east edge of the map" {
  tab = open_game()
  edge = spot(tab, 22, 11, 0)
  past_the_edge = List.filled_by(20, x => color_at(tab, edge + Point { x: F64(20 + x) }))
  expect past_the_edge.any(is_coral)

  // None of it is as bright as the shallows, where a road goes.
  shallows = color_at(tab, spot(tab, 12, 8, -2))
  expect past_the_edge.all(color => max(color.r, max(color.g, color.b)) < shallows.g - 40)
}

test "in any window, each side of the map has a reef on the canvas, and its cells show in full" {
  set_time_limit(240s)
  (width, height, has_ruler) =
    each((1280, 800, false), (390, 800, false), (640, 360, false), (900, 700, true))
  tab = open_game(width: width, height: height)

  // This crossing is deep all round, so its cells are drawn the farthest toward the front.
  level = serpents_back
  choose_crossing(tab, level.name)

  // With the ruler on, a forecast's long label would lie on the reef where it's sampled.
  if has_ruler {
    for key in ["h", "f"] { tab.press(key) }
  }

  wait(1s)
  (camera, cells) = (camera_of(tab, has_ruler: has_ruler), level.cells())
  north_and_south = [0, 6, 11, 16, columns - 1].flat_map(column => [
    (place_at(column, 0), xy(0.0, -1.0)),
    (place_at(column, rows - 1), xy(0.0, 1.0)),
  ])
  west_and_east = [0, 1, 10, 11, rows - 1].flat_map(row => [
    (place_at(0, row), xy(-1.0, 0.0)),
    (place_at(columns - 1, row), xy(1.0, 0.0)),
  ])
  for (place, outward) in north_and_south + west_and_east {
    (bed, step) = (camera.project(center(place), F64(cells[place].ground)), camera.offset(outward))
    for share in [0.0, 0.35] { expect not is_coral(color_at(tab, bed + step * share)) }
    expect List
      .filled_by(24, at => bed + step * (0.5 + F64(at) * 0.07))
      .filter(at => 0.0 <= at.x < camera.size.x and camera.horizon() < at.y < camera.size.y - 1.0)
      .any(at => is_coral(color_at(tab, at)))
  }
}

test "a click turns a patch of sea into glowing lava, and then into gray rock" {
  set_time_limit(120s)
  tab = open_game()

  // The forecast would mark the lava, which is going to be rock.
  tab.press("f")
  (bed, top) = (spot(tab, 12, 8, -2), spot(tab, 12, 8, 3))
  water = color_at(tab, top)
  expect water.g > water.r + 50

  point_at(tab, bed)
  expect text_of(tab, "#direction, #strength") == "10° right|41%"
  click_at(tab, bed)
  expect text_of(tab, "#reserve") == "240 of 270"
  tab.type("Strength", "0")
  wait(2s)
  lava = color_at(tab, top)
  expect lava.r > 240 and lava.b < 170
  wait(7s)
  rock = color_at(tab, top)
  expect (rock.r - rock.g).abs() < 15 and rock.b > rock.r
}

test "a Spit is drawn as dark, slender columns, and a Whopper's middle as a pale, broad one" {
  set_time_limit(120s)
  (size, height, grain, darkest, palest) =
    each((BlobSize.small, 2, "slender", 80, 101), (BlobSize.large, 3, "broad", 149, 184))
  tab = open_game()
  lob_at(tab, place_at(12, 8), size)
  wait(10s)
  expect text_of(tab, "#target") == "Target: {height} high, {grain}"
  tab.type("Strength", "0")
  wait(500ms)
  expect darkest <= color_at(tab, spot(tab, 12, 8, height)).r <= palest
}

test "the cell that's marked is the one that the blob lands on" {
  set_time_limit(120s)
  tab = open_game()
  bed = spot(tab, 10, 6, -4)
  expect color_at(tab, bed + Point { x: 12.0 }).r < 60
  tab.type("Direction", "0")
  tab.type("Strength", "30")
  wait(500ms)
  expect color_at(tab, bed + Point { x: 12.0 }).r > 120
  tab.click("Spit, 10 units")
  expect text_of(tab, "#target") == "Target: 4 deep"
  tab.click("Lob")
  wait(3s)

  // Each neighbor takes a unit, and the slope to the north takes one more, which leaves 3.
  expect text_of(tab, "#target") == "Target: 1 deep"
}

test "the flag flies over the goal" {
  tab = open_game()
  cloth = color_at(tab, spot(tab, 19, 6, 3) + Point { x: 19.0, y: -65.0 })
  expect (cloth.r, cloth.g, cloth.b) == (255, 201, 51)
}
