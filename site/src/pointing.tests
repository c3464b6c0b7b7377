// Tests of where a mouse or a finger sends a blob.
import test_tabs { wait }
import ./playing { choose_crossing, open_game, sea, text_of }

with test_tabs

test "a tap on a diamond in front of a cliff fills that diamond's cell" {
  set_time_limit(120s)
  tab = open_game(width: 390, height: 800)
  choose_crossing(tab, "Giant's Stair")
  for key in ["g", "s"] { tab.press(key) }
  wait(1s)
  tab.finger_down(sea, 195.0, 458.0)
  expect text_of(tab, "#target, #forecast, #direction, #strength")
    == "Target: 2 deep|The gap would be 9 cells, with 1/10 broad columns.|3° right|73%"
  tab.finger_up()
  for key in ["s", "g", "s"] { tab.press(key) }
  expect text_of(tab, "#target") == "Target: 2 high, broad"
  expect text_of(tab, "#report").contains("The gap is 9 cells.")
}
