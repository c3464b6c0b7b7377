// Tests of winning stars, and of going from one crossing to another.
import test_tabs { becomes_true, css, wait }
import ./page_helpers {
  bridge_the_shallows, choose_crossing, lob_at, lob_by_aim, open_game, set_aim, text_of,
}
import ./rules/grid { place_at }

with test_tabs

test "a win earns stars that outlast a reload, and leads to the next crossing" {
  set_time_limit(180s)
  tab = open_game()
  bridge_the_shallows(tab)
  tab.click("Send the goat")
  wait(14s)
  expect text_of(tab, ".goals .lit") == "Get the goat across|4 throws, par 5|6/6 broad columns"
  tab.click("Next crossing")
  expect text_of(tab, "#level, #reserve") == "Stepping Stones|300 of 300"
    and tab.is_disabled("Undo")
  tab.reload()
  expect text_of(tab, "#level") == "Stepping Stones"
  tab.click("Crossings")
  expect tab.is_visible("The Shallows, 3 stars") and tab.is_visible("Stepping Stones, 0 stars")
}

test "a worse try takes no star away, even one that another tab has saved unnoticed" {
  set_time_limit(180s)
  tab = open_game()
  for _ in 0..2 { lob_at(tab, place_at(10, 0), :small) }
  bridge_the_shallows(tab)
  saved = `{"stars":{"The Shallows":["crossing","par"],"The Trench":["crossing"]}}`
  tab.store(:local, "causeway", saved, is_heard: false)
  tab.click("Send the goat")
  wait(14s)
  expect text_of(tab, ".goals .lit") == "Get the goat across|6/6 broad columns"
  tab.reload()
  tab.click("Crossings")
  expect tab.is_visible("The Shallows, 3 stars") and tab.is_visible("The Trench, 1 star")
  expect tab.count(css("dialog .lit")) == 4
}

test "choosing the open crossing keeps its game, and another leaves the blobs behind" {
  tab = open_game()
  lob_at(tab, place_at(12, 8), :large)
  tab.click("Crossings")
  tab.click("The Shallows, 0 stars")
  expect text_of(tab, "#reserve") == "200 of 270"
  tab.click("Crossings")
  tab.click("The Trench, 0 stars")
  wait(2s)
  expect text_of(tab, "#target, #reserve") == "Target: 9 deep|420 of 420"
}

test "a road that's half built is still there after a look at another crossing" {
  set_time_limit(120s)
  tab = open_game()
  lob_at(tab, place_at(12, 8), :small)
  wait(4s)
  choose_crossing(tab, "The Trench")
  choose_crossing(tab, "The Shallows")
  expect text_of(tab, "#target, #reserve") == "Target: 2 high, slender|260 of 270"
}

test "the road in README.md earns three stars, and Undo puts out the goals but keeps the stars" {
  set_time_limit(180s)
  tab = open_game(width: 1280, height: 800)
  for (direction, strength) in [(4, 48), (12, 31), (23, 12)] {
    lob_by_aim(tab, direction, strength, :large)
    tab.click("Skip")
  }

  lob_by_aim(tab, 0, 59, :large)
  skips_the_walk_only = each(false, true)
  if skips_the_walk_only {
    expect becomes_true(10s, () => text_of(tab, "#report") == "The goat is trying the crossing…")
  }

  tab.click("Skip")
  expect text_of(tab, "#report") == "The goat crossed in 17 steps, with a climb of 1!"
  expect tab.count(css(".goals .lit")) == 3
  tab.click("Undo")
  expect text_of(tab, "#reserve") == "60 of 270" and tab.count(css(".goals .lit")) == 0
  tab.click("Crossings")
  expect tab.is_visible("The Shallows, 3 stars")
}

test "the size, the aim and the ruler outlast a change of crossing, but not a reload" {
  set_time_limit(120s)
  tab = open_game(width: 1280, height: 800)
  shown = "#level, .sizes [aria-pressed=true] small, #direction, #strength"
  set_aim(tab, 4, 48, :large)
  tab.click("Show heights")
  choose_crossing(tab, "The Trench")
  expect text_of(tab, shown) == "The Trench|70 units|4° right|48%"
  expect tab.attribute("Show heights", "aria-pressed") == "true"
  tab.reload()
  expect text_of(tab, shown) == "The Trench|30 units|20° right|16%"
  expect tab.attribute("Show heights", "aria-pressed") == "false"
}

test "a win on the last crossing leads to the list, where only that one has stars" {
  set_time_limit(180s)
  tab = open_game(width: 1280, height: 800)
  choose_crossing(tab, "Giant's Stair")
  for (direction, strength) in [(3, 83), (7, 93), (22, 25), (8, 51), (7, 65), (30, 16), (-2, 93)] {
    lob_by_aim(tab, direction, strength, :large)
    tab.click("Skip")
  }

  tab.click("Send the goat")
  tab.click("Skip")
  expect text_of(tab, "#report") == "The goat crossed in 22 steps, with a climb of 15!"
  tab.click("See all your stars")
  expect tab.is_visible("Giant's Stair, 3 stars") and tab.count(css("dialog .lit")) == 3
}
