// Tests of Skip on the page. rules/road.tests compares it with waiting.
import test_tabs { wait }
import ./canvas_helpers { color_at, spot }
import ./page_helpers { choose_crossing, lob_at, lob_by_aim, open_game, send_and_skip, text_of }
import ./rules/fixtures { throws_to_the_cliffs }
import ./rules/grid { place_at }

with test_tabs

test "Skip cools each throw as waiting does, through a reload too, and is no step of Undo" {
  set_time_limit(120s)
  tab = open_game(width: 400, height: 600)
  choose_crossing(tab, "White Cliffs")
  for (direction, strength, size) in throws_to_the_cliffs {
    expect tab.is_disabled("Skip")
    lob_by_aim(tab, direction, strength, size)
    tab.click("Skip")
  }

  if each(false, true) { tab.reload() }
  expect text_of(tab, ".goals li + li") == "3 throws, par 5|12/12 broad columns"
  send_and_skip(tab)
  tab.press("s")
  expect text_of(tab, "#report")
    == "The goat found no way on. The red steps are too steep, as its limit is 2. "
      + "Lob more lava to mend the road."
  for _ in 0..2 { tab.click("Undo") }
  expect text_of(tab, "#reserve") == "160 of 300"
}

test "after Skip, the rock is drawn cool at once" {
  set_time_limit(120s)
  tab = open_game()
  lob_at(tab, place_at(12, 8), :medium)
  tab.type("Strength", "0")
  wait(2s)
  tab.click("Skip")
  wait(250ms)
  rock = color_at(tab, spot(tab, 12, 8, 3))
  expect (rock.r - rock.g).abs() < 15 and rock.b > rock.r
}
