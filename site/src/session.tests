// Tests of sending the goat, Undo and Start over.
import random
import test_tabs { wait }
import ./canvas_helpers { click_at, color_at, footprint_gold, goat_white, spot }
import ./page_helpers { bridge_the_shallows, choose_crossing, lob_at, open_game, text_of }
import ./rules/grid { Point, place_at }

with test_tabs

// From the goat's feet to the middle of its body.
const flank = Point { y: -16.0 }

test "the goat waits for a finished road to cool, and then crosses it" {
  set_time_limit(120s)
  tab = open_game()
  bridge_the_shallows(tab)
  tab.click("Send the goat")
  expect text_of(tab, "#report") == "The goat is waiting for the rock to cool…"
  expect tab.is_disabled("Lob") and tab.is_disabled("Send the goat")
  wait(9s)
  expect text_of(tab, "#report") == "The goat is trying the crossing…"
  click_at(tab, spot(tab, 12, 12, -4))
  wait(5s)
  expect text_of(tab, "#report, #reserve")
    == "The goat crossed in 17 steps, with a climb of 5!|50 of 270"
}

test "a goat that's sent too early walks to the shore, and comes home at the next throw" {
  set_time_limit(120s)
  tab = open_game()
  (home, shore) = (spot(tab, 3, 9, 2), spot(tab, 5, 8, 1))
  tab.type("Direction", "-40")
  tab.click("Send the goat")
  wait(2s)
  expect text_of(tab, "#report")
    == "The goat ran out of dry road. The gap is 12 cells. Lob more lava to mend the road."
  expect color_at(tab, shore + flank) == goat_white and color_at(tab, home) == footprint_gold
  lob_at(tab, place_at(12, 2), :small)
  wait(2s)
  expect color_at(tab, home + flank) == goat_white and color_at(tab, shore + flank) != goat_white
}

test "the goat goes by itself when the lava runs out" {
  set_time_limit(120s)
  tab = open_game()
  for column in [8, 10, 12, 14] { lob_at(tab, place_at(column, 1), :large) }
  wait(12s)
  expect text_of(tab, "#report, #reserve")
    == "The goat ran out of dry road. The gap is 12 cells. The lava has run out.|0 of 270"
  tab.click("Try again")
  expect text_of(tab, "#reserve") == "270 of 270" and not tab.is_disabled("Lob")
}

test "Undo takes back one throw at a time, even in the air, and undoes starting over" {
  set_time_limit(120s)
  tab = open_game()
  expect tab.is_disabled("Undo") and tab.is_disabled("Start over")
  lob_at(tab, place_at(12, 8), :small)
  wait(4s)
  expect text_of(tab, "#target") == "Target: 2 high, slender"
  lob_at(tab, place_at(12, 8), :large)
  tab.click("Undo")
  wait(2s)
  expect text_of(tab, "#target, #reserve") == "Target: 2 high, slender|260 of 270"
  tab.click("Start over")
  expect text_of(tab, "#target, #reserve") == "Target: 2 deep|270 of 270"
  tab.click("Undo")
  expect text_of(tab, "#reserve") == "260 of 270"
  tab.click("Undo")
  expect text_of(tab, "#target, #reserve") == "Target: 2 deep|270 of 270"
    and tab.is_disabled("Undo")
}

test "Undo calls back a goat that was sent by mistake, and keeps the throw before it" {
  tab = open_game()
  for key in ["l", "g", "g", "z"] { tab.press(key) }
  expect text_of(tab, "#reserve") == "240 of 270" and not tab.is_disabled("Send the goat")
}

test "whatever is done on whichever crossings, Undo can get back every road on each" {
  set_time_limit(180s)
  var rng = random.new(each(1, 2, 3))
  tab = open_game(width: 400, height: 600)

  // For each crossing, the lava that was left after each step that hasn't been undone.
  var trails = levels[..3].map(level => List.filled(1, level.supply))
  var shown = 0
  for _ in 0..40 {
    supply = levels[shown].supply
    left = trails[shown].last() else panic("a trail has a start")
    match rng.below(7) {
      0 | 1 => {
        shown = rng.below(3)
        choose_crossing(tab, levels[shown].name)
      }
      2 => {
        tab.press("r")
        if left < supply { trails[shown].push(supply) }
      }
      3 => {
        tab.press("z")
        if trails[shown].size > 1 { _ = trails[shown].pop() }
      }
      else => {
        tab.press("l")
        if left > 0 { trails[shown].push(max(0, left - 30)) }
      }
    }

    expect text_of(tab, "#reserve").cut(' ').0.to_int() == trails[shown].last()
    expect tab.is_disabled("Undo") == (trails[shown].size == 1)
  }
}
