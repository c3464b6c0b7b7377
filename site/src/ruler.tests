// Tests that the ruler's heights can be read.
import test_tabs { BrowserTab, TestColor, wait }
import ./canvas_helpers { camera_of, color_at }
import ./page_helpers { choose_crossing, open_game, send_and_skip }
import ./rules/fixtures { giants_stair, the_shallows }
import ./rules/grid { Point, center, place_at }

with test_tabs

fn brightness(color: TestColor) -> Int { (3 * color.r + 6 * color.g + color.b) / 10 }

// Whether a label of one digit has a sign before it: a pale bar, with dark just above and below.
fn has_clear_sign(tab: BrowserTab, label: Point) -> Bool {
  [-5.0, -4.0, -6.0].any(x => {
    down = List.filled_by(10, y => brightness(color_at(tab, label + Point { x, y: F64(y - 4) })))
    pale = down.max() else panic("there are ten pixels")
    at = down.find(pale) else panic("it's one of them")
    [down[..at], down[at..]].all(side => side.any(dark => dark < 90 and dark + 90 < pale))
  })
}

test "a depth behind the goat's head or the flag keeps its sign" {
  set_time_limit(120s)
  (level, column, row) = each((the_shallows, 5, 7), (giants_stair, 5, 7), (giants_stair, 21, 2))
  tab = open_game(width: 1280, height: 800)
  tab.set_reduced_motion(true)
  choose_crossing(tab, level.name)
  send_and_skip(tab)
  for key in ["h", "f"] { tab.press(key) }
  wait(1s)
  place = place_at(column, row)
  expect level.cells()[place].height() == -2
  expect has_clear_sign(tab, camera_of(tab, has_ruler: true).project(center(place), -2.0))
}

test "every depth keeps its sign, over the goat, flag, volcano, sunlight, aim and marks" {
  set_time_limit(240s)
  level = giants_stair
  tab = open_game(width: 1280, height: 800)
  choose_crossing(tab, level.name)
  send_and_skip(tab)
  tab.press("h")
  wait(1s)
  (camera, cells) = (camera_of(tab, has_ruler: true), level.cells())
  unclear = camera.back_to_front().filter(place => {
    height = cells[place].height()
    height < 0 and not has_clear_sign(tab, camera.project(center(place), F64(height)))
  })

  expect unclear == []
}
