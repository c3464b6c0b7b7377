import test_tabs { css, wait }
import ./playing {
  aims_to_the_cliffs, choose_crossing, color_at, load, lob, lob_by_aim, open_game, spot, text_of,
}
import ./rules/fixtures { built }
import ./rules/levels { levels }

with test_tabs

test "Skip cools each throw as waiting does, through a reload too, and is no step of Undo" {
  set_time_limit(120s)
  tab = open_game(width: 400, height: 600)
  choose_crossing(tab, "White Cliffs")
  for (direction, strength) in aims_to_the_cliffs {
    expect tab.is_disabled("Skip")
    lob_by_aim(tab, direction, strength, :large)
    tab.click("Skip")
  }

  if each(false, true) { tab.reload() }
  expect text_of(tab, ".goals li + li") == "3 throws, par 5|12/12 broad columns"
  for key in ["g", "s", "s"] { tab.press(key) }
  expect text_of(tab, "#report")
    == "The goat found no way on. The red steps are too steep, as its limit is 2. "
      + "Lob more lava to mend the road."
  for _ in 0..2 { tab.click("Undo") }
  expect text_of(tab, "#reserve") == "160 of 300"
}

test "Skip takes a goat that was called across, and its stars are saved" {
  set_time_limit(120s)
  tab = open_game(width: 400, height: 600)
  load(tab, built(levels[0], [(4, 48, :large), (23, 12, :small), (14, 26, :large)]))
  lob_by_aim(tab, 3, 68, :large)
  tab.click("Send the goat")
  tab.click("Skip")
  expect text_of(tab, "#report") == "The goat crossed in 17 steps!"
  expect tab.count(css(".goals .lit")) == 3 and tab.is_disabled("Skip")
  tab.click("Start over")
  tab.reload()
  tab.click("Crossings")
  expect tab.is_visible("The Shallows, 3 stars")
}

test "after Skip, the rock is drawn cool at once" {
  set_time_limit(120s)
  tab = open_game()
  lob(tab, 12, 8, :medium)
  tab.type("Strength", "0")
  wait(2s)
  tab.click("Skip")
  wait(250ms)
  rock = color_at(tab, spot(tab, 12, 8, 3))
  expect (rock.r - rock.g).abs() < 15 and rock.b > rock.r
}
