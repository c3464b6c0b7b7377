// Tests of the forecast's words and marks. rules/forecast.tests has what it foresees.
import test_tabs { BrowserTab, TestColor, css, wait }
import ./canvas_helpers { cells_with, coat_above, color_at, goat_white, point_at, sea, spot }
import ./page_helpers {
  choose_crossing, load, lob_by_aim, open_game, send_and_skip, set_aim, text_of,
}
import ./rules/aim { Aim, BlobSize }
import ./rules/fixtures { built, the_shallows, throws_to_the_cliffs, white_cliffs }
import ./rules/forecast { Fate, foresee }
import ./rules/grid { Point }
import ./rules/road { Road }

with test_tabs

fn line_for(tab: BrowserTab, direction: Int, strength: Int, size: BlobSize) -> Text {
  set_aim(tab, direction, strength, size)
  text_of(tab, "#forecast")
}

test "a win that's foretold earns nothing until it's thrown, and Skip takes the goat across" {
  set_time_limit(120s)
  tab = open_game(width: 400, height: 600)
  load(tab, built(the_shallows, [(4, 48, :large), (23, 12, :small), (14, 26, :large)]))
  expect line_for(tab, 3, 68, :small).starts_with("The gap would be 1 cell,")
  expect line_for(tab, 3, 68, :medium)
    == "The goat would cross in 17 steps for 2 stars, with 3/6 broad columns."
  expect line_for(tab, 3, 68, :large)
    == "The goat would cross in 17 steps for 3 stars, with 6/6 broad columns."
  expect tab.count(css(".goals .lit")) == 0
  expect tab.stored(:local, "causeway") == `{"level":"The Shallows"}`
  tab.click("Lob")
  tab.click("Send the goat")
  tab.click("Skip")
  expect text_of(tab, "#report") == "The goat crossed in 17 steps, with a climb of 5!"
  expect tab.count(css(".goals .lit")) == 3 and tab.is_disabled("Skip")
  expect text_of(tab, "#forecast") == ""
  tab.click("Start over")
  tab.reload()
  tab.click("Crossings")
  expect tab.is_visible("The Shallows, 3 stars")
}

test "a forecast leaves the goals, the lava, Undo and what's saved as they are" {
  set_time_limit(120s)
  tab = open_game(width: 400, height: 600)
  expect line_for(tab, 4, 48, :small) == "The gap would be 11 cells, with 0/6 broad columns."
  expect line_for(tab, 4, 48, :large) == "The gap would be 7 cells, with 2/6 broad columns."
  expect text_of(tab, "#target, .goals li + li, #reserve")
    == "Target: 2 deep|0 throws, par 5|0/6 broad columns|270 of 270"
  expect text_of(tab, "#report") == the_shallows.hint
  expect tab.is_disabled("Undo") and tab.stored_keys(:local).is_empty()
}

test "the last lava brings a warning only if the goat would fail" {
  set_time_limit(120s)
  tab = open_game(width: 400, height: 600)
  load(tab, built(the_shallows, [(4, 48, :large), (14, 26, :large), (3, 68, :large)]))
  expect line_for(tab, -40, 40, :medium) == "The gap would be 2 cells, with 6/6 broad columns."
  expect line_for(tab, -40, 40, :large)
    == "Last lava! The gap would be 2 cells, with 6/6 broad columns."
  expect line_for(tab, 23, 12, :large)
    == "The goat would cross in 17 steps for 3 stars, with 9/6 broad columns."
}

test "a goat that failed at the cliffs is foretold to cross, once there's a stair" {
  set_time_limit(120s)
  tab = open_game(width: 400, height: 600)
  load(tab, built(white_cliffs, throws_to_the_cliffs))
  send_and_skip(tab)
  expect line_for(tab, 4, 58, :large)
    == "The goat would cross in 16 steps for 3 stars, with 12/12 broad columns."
  expect line_for(tab, 8, 56, :large)
    == "The goat would cross in 16 steps for 2 stars, with 9/12 broad columns."
  expect text_of(tab, "#report").contains("The red steps are too steep")
}

test "the forecast follows flowing lava, and is spoken only once it holds still" {
  set_time_limit(180s)
  tab = open_game(width: 400, height: 600)
  choose_crossing(tab, "White Cliffs")
  lob_by_aim(tab, 19, 16, :large)
  lob_by_aim(tab, 11, 36, :large)
  expect line_for(tab, 8, 51, :large)
    == "The road would be dry but too steep, with 20/12 broad columns."
  var shown = List<Text>(), said = text_of(tab, "#spoken")
  for _ in 0..36 {
    shown.push(text_of(tab, "#forecast"))
    wait(250ms)
    if text_of(tab, "#spoken") == said { continue }
    said = text_of(tab, "#spoken")
    expect shown.size >= 4 and shown[shown.size - 4..].all(line => said.starts_with(line))
  }

  expect Set.of(shown).size > 2
  expect said
    == "The road would be dry but too steep, with 14/12 broad columns. The target would be 4 high, broad."
  tab.click("Lob")
  tab.click("Skip")
  expect text_of(tab, "#target, .goals li:last-child")
    == "Target: 4 high, broad|14/12 broad columns"
}

test "the forecast follows the pointer, a finger, the keys, Undo and a change of crossing" {
  set_time_limit(180s)
  tab = open_game(width: 400, height: 600)
  (sandbar, deeps) = (spot(tab, 13, 7, -2), spot(tab, 10, 0, -9))
  tab.press("3")
  point_at(tab, sandbar)
  expect text_of(tab, "#forecast").contains("7 cells")
  tab.finger_down(sea, deeps.x, deeps.y)
  expect text_of(tab, "#forecast").contains("12 cells")
  tab.finger_move(sea, sandbar.x, sandbar.y)
  expect text_of(tab, "#forecast").contains("7 cells")
  tab.finger_up()
  tab.press("1")
  expect not text_of(tab, "#forecast").contains("11 cells")
  tab.press("z")
  expect text_of(tab, "#forecast").contains("11 cells")
  choose_crossing(tab, "White Cliffs")
  expect text_of(tab, "#forecast").contains("0/12 broad columns")
}

test "the forecast starts on, and stays off after a reload" {
  set_time_limit(120s)
  tab = open_game(width: 400, height: 600)
  expect tab.attribute("Forecast", "aria-pressed") == "true"
  tab.press("f")
  tab.reload()
  wait(2s)
  expect tab.attribute("Forecast", "aria-pressed") == "false"
  expect text_of(tab, "#forecast") == "" and text_of(tab, "#spoken") == ""
  tab.set_storage_full(each(false, true))
  tab.click("Forecast")
  expect text_of(tab, "#forecast").starts_with("The gap would be")
}

const ripple_blue = TestColor { r: 143, g: 243, b: 255, a: 255 }
const outline_white = TestColor { r: 255, g: 255, b: 255, a: 255 }
const column_green = TestColor { r: 196, g: 255, b: 112, a: 255 }

test "each cell that would gain rock has the mark of its fate, until the forecast is turned off" {
  set_time_limit(240s)
  road = Road(the_shallows)
  foreseen =
    foresee(road, Aim { direction: 4, strength: 48, size: :large }) else panic("there's lava")
  tab = open_game(width: 1280, height: 800)
  set_aim(tab, 4, 48, :large)
  wait(250ms)
  for (fate, ink, x) in [
    (Fate.wet, ripple_blue, 0.38),
    (Fate.dry, outline_white, 0.4),
    (Fate.broad, column_green, 0.29),
  ] {
    expect cells_with(tab, road.game, ink, Point { x })
      == foreseen.gains.filter(gain => gain.fate == fate).map(gain => gain.place)
  }

  tab.press("f")
  wait(250ms)
  expect cells_with(tab, road.game, outline_white, Point { x: 0.4 }).is_empty()
}

test "neither the marks nor the label hide the goat at home" {
  set_time_limit(180s)
  tab = open_game(width: 390, height: 800)
  tab.set_reduced_motion(true)
  set_aim(tab, -40, 60, :large)
  wait(250ms)
  coat = coat_above(tab, spot(tab, 3, 9, 2))
  expect coat.size >= 25
  for (direction, strength) in [(70, 0), (70, 5), (45, 12), (30, 18)] {
    set_aim(tab, direction, strength, :large)
    wait(250ms)
    expect coat.all(at => color_at(tab, at) == goat_white)
  }
}
