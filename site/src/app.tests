// Tests of the whole page: that it fits its window, and that nothing breaks it.
import test_tabs { BrowserTab, css }
import ./canvas_helpers { point_at, sea, spot }
import ./page_helpers { load, open_game, text_of }
import ./rules/aim { BlobSize }
import ./rules/fixtures { built, drowned_crater, the_shallows }

with test_tabs

test "the page fits the window, and its heading's parts keep apart" {
  set_time_limit(120s)
  (width, height) =
    each((360, 640), (375, 553), (640, 360), (800, 1100), (844, 390), (1081, 700), (1200, 700))
  tab = open_game(width: width, height: height)
  expect not tab.overflows_horizontally(css("html"))
  tools = tab.bounding_box(css(".tools"))
  expect not tools.overlaps(tab.bounding_box(css(".goals")))
  expect not tools.overlaps(tab.bounding_box(css("h1")))
  button = tab.bounding_box("Send the goat")
  expect button.y + button.height <= F64(height)
}

test "pressing things at random breaks nothing" {
  set_time_limit(240s)
  open_game().run_random_steps(40)
}

fn expect_lines_in_view(tab: BrowserTab) {
  (dock, parts) = (
    tab.bounding_box(css(".dock")),
    tab.bounding_boxes(css("#report, #forecast, .lines button, .controls")),
  )
  expect parts.size >= 5
  for at, part in parts {
    expect part.x >= 0.0 and part.x + part.width <= dock.width
    expect part.y >= dock.y and part.y + part.height <= dock.y + dock.height
    expect not parts[..at].any(other => other.overlaps(part))
  }
}

test "the lines and their buttons fit, and the map stays put whatever they say" {
  set_time_limit(240s)
  (width, height) = each((390, 800), (375, 553), (640, 360), (1081, 700))
  tab = open_game(width: width, height: height)
  map = tab.bounding_box(sea)
  tab.press("3")
  point_at(tab, spot(tab, 13, 7, -2))
  expect tab.is_visible("The gap would be 7 cells, with 2/6 broad columns.")
    and tab.is_visible(the_shallows.hint)
  expect_lines_in_view(tab)

  load(tab, built(the_shallows, [(4, 48, :large), (14, 26, :large), (3, 68, :large)]))
  tab.press("3")
  for (column, row, depth, start) in [(10, 0, 9, "Last lava!"), (6, 8, 2, "The goat would cross")] {
    point_at(tab, spot(tab, column, row, -depth))
    expect text_of(tab, "#forecast").starts_with(start) and tab.bounding_box(sea) == map
    expect_lines_in_view(tab)
  }

  // These are the longest reports, without a button and with one.
  load(
    tab,
    built(drowned_crater, [(30, 16, BlobSize.large)] + List.filled(3, (-20, 100, BlobSize.large))),
  )
  point_at(tab, spot(tab, 16, 14, -9))
  for keys in [["3", "g", "s"], ["3", "l", "s"]] {
    for key in keys { tab.press(key) }
    expect text_of(tab, "#report").contains("its limit is 2. The gap is")
    expect tab.bounding_box(sea) == map
    expect_lines_in_view(tab)
  }
}
