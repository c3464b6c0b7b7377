import test_tabs
import ./playing { aims_to_the_cliffs, choose_crossing, lob_by_aim, open_game, text_of }

with test_tabs

test "three Whoppers in White Cliffs are still there after a reload" {
  set_time_limit(120s)
  tab = open_game()
  choose_crossing(tab, "White Cliffs")
  for (direction, strength) in aims_to_the_cliffs { lob_by_aim(tab, direction, strength, :large) }
  tab.reload()
  expect text_of(tab, "#level, #reserve") == "White Cliffs|90 of 300"
}
