import test_tabs { css, wait }
import ./canvas_helpers { click_at, color_at, point_at, spot }
import ./page_helpers { lob_at, open_game, text_of }
import ./rules/aim { BlobSize }
import ./rules/grid { Point, place_at }

with test_tabs

test "a click turns a patch of sea into glowing lava, and then into gray rock" {
  set_time_limit(120s)
  tab = open_game()

  // The forecast would mark the lava, which is going to be rock.
  tab.press("f")
  (bed, top) = (spot(tab, 12, 8, -2), spot(tab, 12, 8, 3))
  water = color_at(tab, top)
  expect water.g > water.r + 50

  point_at(tab, bed)
  expect text_of(tab, "#direction, #strength") == "10° right|41%"
  click_at(tab, bed)
  expect text_of(tab, "#reserve") == "240 of 270"
  tab.type("Strength", "0")
  wait(2s)
  lava = color_at(tab, top)
  expect lava.r > 240 and lava.b < 170
  wait(7s)
  rock = color_at(tab, top)
  expect (rock.r - rock.g).abs() < 15 and rock.b > rock.r
}

test "a Spit is drawn as dark, slender columns, and a Whopper's middle as a pale, broad one" {
  set_time_limit(120s)
  (size, height, grain, darkest, palest) =
    each((BlobSize.small, 2, "slender", 80, 101), (BlobSize.large, 3, "broad", 149, 184))
  tab = open_game()
  lob_at(tab, place_at(12, 8), size)
  wait(10s)
  expect text_of(tab, "#target") == "Target: {height} high, {grain}"
  tab.type("Strength", "0")
  wait(500ms)
  expect darkest <= color_at(tab, spot(tab, 12, 8, height)).r <= palest
}

test "the sliders and the size set up a throw" {
  tab = open_game()
  tab.type("Direction", "-30")
  tab.type("Strength", "35")
  expect text_of(tab, "#target, #direction, #strength") == "Target: 9 deep|30° left|35%"
  tab.click("Whopper, 70 units")
  tab.click("Lob")
  tab.click("Spit, 10 units")
  tab.click("Lob")
  expect text_of(tab, "#reserve") == "190 of 270"
}

test "the sound stays off after a reload" {
  tab = open_game()
  expect tab.attribute("Sound", "aria-pressed") == "true"
  tab.click("Sound")
  tab.reload()
  expect tab.attribute("Sound", "aria-pressed") == "false"
}

test "the cell that's marked is the one that the blob lands on" {
  set_time_limit(120s)
  tab = open_game()
  bed = spot(tab, 10, 6, -4)
  expect color_at(tab, bed + Point { x: 12.0 }).r < 60
  tab.type("Direction", "0")
  tab.type("Strength", "30")
  wait(500ms)
  expect color_at(tab, bed + Point { x: 12.0 }).r > 120
  tab.click("Spit, 10 units")
  expect text_of(tab, "#target") == "Target: 4 deep"
  tab.click("Lob")
  wait(3s)

  // Each neighbor takes a unit, and the slope to the north takes one more, which leaves 3.
  expect text_of(tab, "#target") == "Target: 1 deep"
}

test "the flag flies over the goal" {
  tab = open_game()
  cloth = color_at(tab, spot(tab, 19, 6, 3) + Point { x: 19.0, y: -65.0 })
  expect (cloth.r, cloth.g, cloth.b) == (255, 201, 51)
}

test "the page fits the window, and its heading's parts keep apart" {
  set_time_limit(120s)
  (width, height) =
    each((360, 640), (375, 553), (640, 360), (800, 1100), (844, 390), (1081, 700), (1200, 700))
  tab = open_game(width: width, height: height)
  expect not tab.overflows_horizontally(css("html"))
  tools = tab.bounding_box(css(".tools"))
  expect not tools.overlaps(tab.bounding_box(css(".goals")))
  expect not tools.overlaps(tab.bounding_box(css("h1")))
  button = tab.bounding_box("Send the goat")
  expect button.y + button.height <= F64(height)
}

test "pressing things at random breaks nothing" {
  set_time_limit(240s)
  open_game().run_random_steps(40)
}
