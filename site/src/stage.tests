import test_tabs { BrowserTab, TestColor, wait }
import ./playing { color_at, open_game, sea, spot }
import ./rules/grid { Point }

with test_tabs

// Coral is pink, unlike the sea, the land and the rock of a road.
fn is_coral(color: TestColor) -> Bool { color.r > color.g + 40 and color.b > color.g }

test "there's something other than open sea past the east edge of the map" {
  tab = open_game()
  edge = spot(tab, 22, 11, 0)
  expect List.filled_by(20, x => color_at(tab, edge + Point { x: F64(20 + x) })).any(is_coral)
}
