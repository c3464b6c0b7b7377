import test_tabs { BrowserTab, css, wait }
import ./canvas_helpers { color_at, point_at, sea, spot }
import ./page_helpers { choose_crossing, load, lob_at, lob_by_aim, open_game, send_and_skip, set_aim, text_of }
import ./rules/aim { BlobSize }
import ./rules/fixtures { built, drowned_crater, the_shallows, throws_to_the_cliffs, white_cliffs }
import ./rules/grid { place_at }

with test_tabs

test "Skip cools each throw as waiting does, through a reload too, and is no step of Undo" {
  set_time_limit(120s)
  tab = open_game(width: 400, height: 600)
  choose_crossing(tab, "White Cliffs")
  for (direction, strength, size) in throws_to_the_cliffs {
    expect tab.is_disabled("Skip")
    lob_by_aim(tab, direction, strength, size)
    tab.click("Skip")
  }

  if each(false, true) { tab.reload() }
  expect text_of(tab, ".goals li + li") == "3 throws, par 5|12/12 broad columns"
  send_and_skip(tab)
  tab.press("s")
  expect text_of(tab, "#report")
    == "The goat found no way on. The red steps are too steep, as its limit is 2. "
      + "Lob more lava to mend the road."
  for _ in 0..2 { tab.click("Undo") }
  expect text_of(tab, "#reserve") == "160 of 300"
}

fn line_for(tab: BrowserTab, direction: Int, strength: Int, size: BlobSize) -> Text {
  set_aim(tab, direction, strength, size)
  text_of(tab, "#forecast")
}

test "a win that's foretold earns nothing until it's thrown, and Skip takes the goat across" {
  set_time_limit(120s)
  tab = open_game(width: 400, height: 600)
  load(tab, built(the_shallows, [(4, 48, :large), (23, 12, :small), (14, 26, :large)]))
  expect line_for(tab, 3, 68, :small).starts_with("The gap would be 1 cell,")
  expect line_for(tab, 3, 68, :medium)
    == "The goat would cross in 17 steps for 2 stars, with 3/6 broad columns."
  expect line_for(tab, 3, 68, :large)
    == "The goat would cross in 17 steps for 3 stars, with 6/6 broad columns."
  expect tab.count(css(".goals .lit")) == 0
  expect tab.stored(:local, "causeway") == `{"level":"The Shallows"}`
  tab.click("Lob")
  tab.click("Send the goat")
  tab.click("Skip")
  expect text_of(tab, "#report") == "The goat crossed in 17 steps, with a climb of 5!"
  expect tab.count(css(".goals .lit")) == 3 and tab.is_disabled("Skip")
  expect text_of(tab, "#forecast") == ""
  tab.click("Start over")
  tab.reload()
  tab.click("Crossings")
  expect tab.is_visible("The Shallows, 3 stars")
}

test "after Skip, the rock is drawn cool at once" {
  set_time_limit(120s)
  tab = open_game()
  lob_at(tab, place_at(12, 8), :medium)
  tab.type("Strength", "0")
  wait(2s)
  tab.click("Skip")
  wait(250ms)
  rock = color_at(tab, spot(tab, 12, 8, 3))
  expect (rock.r - rock.g).abs() < 15 and rock.b > rock.r
}

test "a forecast leaves the goals, the lava, Undo and what's saved as they are" {
  set_time_limit(120s)
  tab = open_game(width: 400, height: 600)
  expect line_for(tab, 4, 48, :small) == "The gap would be 11 cells, with 0/6 broad columns."
  expect line_for(tab, 4, 48, :large) == "The gap would be 7 cells, with 2/6 broad columns."
  expect text_of(tab, "#target, .goals li + li, #reserve")
    == "Target: 2 deep|0 throws, par 5|0/6 broad columns|270 of 270"
  expect text_of(tab, "#report") == the_shallows.hint
  expect tab.is_disabled("Undo") and tab.stored_keys(:local).is_empty()
}

test "the last lava brings a warning only if the goat would fail" {
  set_time_limit(120s)
  tab = open_game(width: 400, height: 600)
  load(tab, built(the_shallows, [(4, 48, :large), (14, 26, :large), (3, 68, :large)]))
  expect line_for(tab, -40, 40, :medium) == "The gap would be 2 cells, with 6/6 broad columns."
  expect line_for(tab, -40, 40, :large)
    == "Last lava! The gap would be 2 cells, with 6/6 broad columns."
  expect line_for(tab, 23, 12, :large)
    == "The goat would cross in 17 steps for 3 stars, with 9/6 broad columns."
}

test "a goat that failed at the cliffs is foretold to cross, once there's a stair" {
  set_time_limit(120s)
  tab = open_game(width: 400, height: 600)
  load(tab, built(white_cliffs, throws_to_the_cliffs))
  send_and_skip(tab)
  expect line_for(tab, 4, 58, :large)
    == "The goat would cross in 16 steps for 3 stars, with 12/12 broad columns."
  expect line_for(tab, 8, 56, :large)
    == "The goat would cross in 16 steps for 2 stars, with 9/12 broad columns."
  expect text_of(tab, "#report").contains("The red steps are too steep")
}

test "the forecast follows flowing lava, and is spoken only once it holds still" {
  set_time_limit(180s)
  tab = open_game(width: 400, height: 600)
  choose_crossing(tab, "White Cliffs")
  lob_by_aim(tab, 19, 16, :large)
  lob_by_aim(tab, 11, 36, :large)
  expect line_for(tab, 8, 51, :large)
    == "The road would be dry but too steep, with 20/12 broad columns."
  var shown = List<Text>(), said = text_of(tab, "#spoken")
  for _ in 0..36 {
    shown.push(text_of(tab, "#forecast"))
    wait(250ms)
    if text_of(tab, "#spoken") == said { continue }
    said = text_of(tab, "#spoken")
    expect shown.size >= 4 and shown[shown.size - 4..].all(line => said.starts_with(line))
  }

  expect Set.of(shown).size > 2
  expect said
    == "The road would be dry but too steep, with 14/12 broad columns. The target would be 4 high, broad."
  tab.click("Lob")
  tab.click("Skip")
  expect text_of(tab, "#target, .goals li:last-child")
    == "Target: 4 high, broad|14/12 broad columns"
}

test "the forecast follows the pointer, a finger, the keys, Undo and a change of crossing" {
  set_time_limit(180s)
  tab = open_game(width: 400, height: 600)
  (sandbar, deeps) = (spot(tab, 13, 7, -2), spot(tab, 10, 0, -9))
  tab.press("3")
  point_at(tab, sandbar)
  expect text_of(tab, "#forecast").contains("7 cells")
  tab.finger_down(sea, deeps.x, deeps.y)
  expect text_of(tab, "#forecast").contains("12 cells")
  tab.finger_move(sea, sandbar.x, sandbar.y)
  expect text_of(tab, "#forecast").contains("7 cells")
  tab.finger_up()
  tab.press("1")
  expect not text_of(tab, "#forecast").contains("11 cells")
  tab.press("z")
  expect text_of(tab, "#forecast").contains("11 cells")
  choose_crossing(tab, "White Cliffs")
  expect text_of(tab, "#forecast").contains("0/12 broad columns")
}

test "the forecast starts on, and stays off after a reload" {
  set_time_limit(120s)
  tab = open_game(width: 400, height: 600)
  expect tab.attribute("Forecast", "aria-pressed") == "true"
  tab.press("f")
  tab.reload()
  wait(2s)
  expect tab.attribute("Forecast", "aria-pressed") == "false"
  expect text_of(tab, "#forecast") == "" and text_of(tab, "#spoken") == ""
  tab.set_storage_full(each(false, true))
  tab.click("Forecast")
  expect text_of(tab, "#forecast").starts_with("The gap would be")
}

test "the help explains the climb, the forecast, the gap and Skip" {
  tab = open_game(width: 400, height: 600)
  tab.click("How to play")
  for topic in ["The climb is the sum", "Read the forecast.", "Close the gap.", "Skip the wait."] {
    expect tab.has_text(css("dialog"), topic)
  }
}

fn expect_lines_in_view(tab: BrowserTab) {
  (dock, parts) = (
    tab.bounding_box(css(".dock")),
    tab.bounding_boxes(css("#report, #forecast, .lines button, .controls")),
  )
  expect parts.size >= 5
  for at, part in parts {
    expect part.x >= 0.0 and part.x + part.width <= dock.width
    expect part.y >= dock.y and part.y + part.height <= dock.y + dock.height
    expect not parts[..at].any(other => other.overlaps(part))
  }
}

test "the lines and their buttons fit, and the map stays put whatever they say" {
  set_time_limit(240s)
  (width, height) = each((390, 800), (375, 553), (640, 360), (1081, 700))
  tab = open_game(width: width, height: height)
  map = tab.bounding_box(sea)
  tab.press("3")
  point_at(tab, spot(tab, 13, 7, -2))
  expect tab.is_visible("The gap would be 7 cells, with 2/6 broad columns.")
    and tab.is_visible(the_shallows.hint)
  expect_lines_in_view(tab)

  load(tab, built(the_shallows, [(4, 48, :large), (14, 26, :large), (3, 68, :large)]))
  tab.press("3")
  for (column, row, depth, start) in [(10, 0, 9, "Last lava!"), (6, 8, 2, "The goat would cross")] {
    point_at(tab, spot(tab, column, row, -depth))
    expect text_of(tab, "#forecast").starts_with(start) and tab.bounding_box(sea) == map
    expect_lines_in_view(tab)
  }

  // These are the longest reports, without a button and with one.
  load(
    tab,
    built(drowned_crater, [(30, 16, BlobSize.large)] + List.filled(3, (-20, 100, BlobSize.large))),
  )
  point_at(tab, spot(tab, 16, 14, -9))
  for keys in [["3", "g", "s"], ["3", "l", "s"]] {
    for key in keys { tab.press(key) }
    expect text_of(tab, "#report").contains("its limit is 2. The gap is")
    expect tab.bounding_box(sea) == map
    expect_lines_in_view(tab)
  }
}
