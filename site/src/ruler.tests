// Tests of the ruler's heights. What it does to a pointer is in aiming.tests.
import test_tabs { BrowserTab, TestColor, wait }
import ./canvas_helpers { camera_of, color_at, point_at, spot }
import ./page_helpers { choose_crossing, fail_at_the_cliffs, open_game, send_and_skip }
import ./rules/fixtures { giants_stair, the_shallows }
import ./rules/grid { Point, center, place_at }

with test_tabs

fn brightness(color: TestColor) -> Int { (3 * color.r + 6 * color.g + color.b) / 10 }

// Whether a label of one digit has a sign before it: a pale bar, with dark just above and below.
fn has_clear_sign(tab: BrowserTab, label: Point) -> Bool {
  [-5.0, -4.0, -6.0].any(x => {
    down = List.filled_by(10, y => brightness(color_at(tab, label + Point { x, y: F64(y - 4) })))
    pale = down.max() else panic("there are ten pixels")
    at = down.find(pale) else panic("it's one of them")
    [down[..at], down[at..]].all(side => side.any(dark => dark < 90 and dark + 90 < pale))
  })
}

test "a depth behind the goat's head or the flag keeps its sign" {
  set_time_limit(120s)
  (level, column, row) = each((the_shallows, 5, 7), (giants_stair, 5, 7), (giants_stair, 21, 2))
  tab = open_game(width: 1280, height: 800)
  tab.set_reduced_motion(true)
  choose_crossing(tab, level.name)
  send_and_skip(tab)
  for key in ["h", "f"] { tab.press(key) }
  wait(1s)
  place = place_at(column, row)
  expect level.cells()[place].height() == -2
  expect has_clear_sign(tab, camera_of(tab, has_ruler: true).project(center(place), -2.0))
}

test "every depth keeps its sign, over the goat, flag, volcano, sunlight, aim and marks" {
  set_time_limit(240s)
  level = giants_stair
  tab = open_game(width: 1280, height: 800)
  choose_crossing(tab, level.name)
  send_and_skip(tab)
  tab.press("h")
  wait(1s)
  (camera, cells) = (camera_of(tab, has_ruler: true), level.cells())
  unclear = camera.back_to_front().filter(place => {
    height = cells[place].height()
    height < 0 and not has_clear_sign(tab, camera.project(center(place), F64(height)))
  })

  expect unclear == []
}

fn has_ink(tab: BrowserTab, at: Point) -> Bool {
  [-3.0, -2.0, 2.0, 3.0].any(x => color_at(tab, at + Point { x }).r < 120)
}

test "a beach on either side of the goat has its height written on it only when that's asked for" {
  tab = open_game()
  (column, row) = each((4, 10), (1, 9))
  beach = spot(tab, column, row, 1)
  expect not has_ink(tab, beach)
  tab.press("h")
  wait(500ms)
  expect has_ink(tab, beach)
}

// A line of pixels through each of three heights, which are two rows in front of the aim (8, 51).
fn heights_by_the_cliffs(tab: BrowserTab) -> List<TestColor> {
  camera = camera_of(tab, has_ruler: true)
  List.filled_by(27, at => {
    label = camera.project(center(place_at(13 + at / 9, 10)), 2.0)
    color_at(tab, label + Point { x: F64(at % 9 - 4), y: -4.0 })
  })
}

test "the aim's label leaves the heights beside the throw as they are" {
  set_time_limit(180s)
  tab = open_game(width: 1280, height: 800)
  tab.set_reduced_motion(true)
  tab.press("h")
  fail_at_the_cliffs(tab)
  tab.press("1")
  wait(500ms)
  beside_the_aim = heights_by_the_cliffs(tab)
  tab.type("Strength", "0")
  wait(500ms)
  expect beside_the_aim == heights_by_the_cliffs(tab)
}

test "with the ruler on, the aim's label is written past the last row of heights" {
  set_time_limit(120s)
  tab = open_game(width: 1280, height: 800)
  tab.press("h")

  // A forecast marks the last row, and the label has to clear those marks too.
  (has_forecast, past_front) = each((false, 21.0), (true, 28.0))
  if not has_forecast { tab.press("f") }
  camera = camera_of(tab, has_ruler: true)
  for (row, last_row, past) in [(2, 0, -22.0), (12, 14, past_front)] {
    point_at(tab, camera.project(center(place_at(10, row)), -6.0))
    wait(1s)
    label = camera.project(center(place_at(10, last_row)), -9.0) + Point { y: past }
    across = List.filled_by(21, x => color_at(tab, label + Point { x: F64(x - 10) }))
    expect across.any(ink => ink.g > 230) and across.any(paper => paper.g < 70)
  }
}
