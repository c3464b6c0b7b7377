// Tests of where a mouse or a finger sends a blob, for aiming.stet and pointer.stet.
import json
import random
import test_tabs { BrowserTab, css, wait }
import ./canvas_helpers { camera_of, click_at, click_in_place, color_at, point_at, sea, spot }
import ./page_helpers { aim_of, choose_crossing, load, lob_at, open_game, send_and_skip, text_of }
import ./rules/fixtures { after_the_goat, built, giants_stair, the_shallows }
import ./rules/game { Game }
import ./rules/gap { revealed }
import ./rules/grid { center, place_at }
import ./rules/levels { levels }
import ./rules/road { Move, Road, TimedMove }

with test_tabs

fn aim_from(tab: BrowserTab, x: F64, y: F64) -> (Int, Int) {
  tab.point_at(sea, x, y)
  shown = aim_of(tab)
  (shown.direction, shown.strength)
}

fn last_move(tab: BrowserTab) -> Move? {
  saved = try tab.stored(:local, "causeway-road/{text_of(tab, "#level")}")
  json.try_decode<List<TimedMove>>(saved)?.last()?.move
}

// Which pointers and presses count.

test "on a phone, a finger drags to aim and lifts to throw, and a second finger is ignored" {
  tab = open_game(width: 390, height: 800)
  (first, second) = (spot(tab, 8, 8, -2), spot(tab, 12, 8, -2))
  tab.finger_down(sea, first.x, first.y)
  tab.finger_move(sea, second.x, second.y)
  tab.finger_down(sea, first.x, first.y, finger: 2)
  tab.finger_up(finger: 2)
  expect text_of(tab, "#reserve, #strength") == "270 of 270|41%"
  tab.finger_up()
  expect text_of(tab, "#reserve, #strength") == "240 of 270|41%"
}

test "a right click or an interrupted touch throws nothing, and the next touch does" {
  tab = open_game()
  bed = spot(tab, 12, 8, -2)
  point_at(tab, bed)
  tab.right_click(sea)
  tab.finger_down(sea, bed.x, bed.y)
  tab.cancel_touch()
  expect text_of(tab, "#reserve") == "270 of 270"
  tab.finger_down(sea, bed.x, bed.y, finger: 2)
  tab.finger_up(finger: 2)
  expect text_of(tab, "#reserve") == "240 of 270"
}

test "a double click that closes a dialog does nothing to the game behind it" {
  set_time_limit(180s)
  (width, height) = each((390, 640), (900, 700))
  tab = open_game(width: width, height: height)
  (tool, button) = each(("Crossings", "Close"), ("How to play", "Back to the sea"))
  tab.click(tool)
  tab.double_click(button)
  wait(1s)
  expect tab.count(css("dialog")) == 0 and tab.is_disabled("Undo")

  // A click outside a dialog closes it too.
  for target in [sea, "Lob", "Send the goat"] {
    box = tab.bounding_box(target)
    tab.click(tool)
    dialog = tab.bounding_box(css("dialog"))
    (x, y) = (box.x + box.width * 0.9, box.y + box.height * 0.9)
    tab.point_at(css("dialog"), x - dialog.x, y - dialog.y)
    tab.double_click(css("dialog"))
    tab.press("escape")
    wait(1s)
    expect tab.count(css("dialog")) == 0 and tab.is_disabled("Undo")
  }

  click_at(tab, spot(tab, 12, 8, -2))
  expect tab.is_enabled("Undo")
}

test "a double click on a crossing opens it, and throws nothing" {
  tab = open_game()
  tab.click("Crossings")
  tab.double_click("The Trench, 0 stars")
  expect text_of(tab, "#level, #reserve") == "The Trench|420 of 420"
}

// Where a throw can and can't be aimed.

test "nothing is thrown at the sky or the volcano, or by a drag that leaves the sea" {
  tab = open_game()
  click_at(tab, Point { x: 550.0, y: 100.0 })
  click_at(tab, spot(tab, 2, 6, 2))
  point_at(tab, spot(tab, 12, 8, -2))
  tab.pointer_down()
  tab.point_at(sea, 550.0, 690.0)
  tab.pointer_up()
  expect text_of(tab, "#reserve") == "270 of 270"
}

test "a click on the volcano's face throws nothing" {
  tab = open_game()
  click_at(tab, spot(tab, 2, 6, 2) + Point { x: 5.0, y: -37.0 })
  expect text_of(tab, "#reserve") == "270 of 270"
}

test "wherever the volcano's cone is painted, a click throws nothing" {
  set_time_limit(180s)
  (width, height) = each((800, 600), (390, 800))
  tab = open_game(width: width, height: height)
  foot = spot(tab, 2, 6, 2)
  spacing = camera_of(tab).scale / 3.0
  var cone = List<Point>()
  for across in -4..=4 {
    for down in -7..=1 {
      at = foot + Point { x: F64(across), y: F64(down) } * spacing
      color = color_at(tab, at)

      // The cone is a dusky red, unlike the grass, the earth and the sea around it.
      if color.r > color.g + 10 and color.g < min(120, color.b + 18) { cone.push(at) }
    }
  }

  expect cone.size > 20
  for at in cone { click_at(tab, at) }
  expect text_of(tab, "#reserve") == "270 of 270"
}

test "showing the heights lets the pointer reach the sea behind a cliff" {
  tab = open_game()
  tab.click("Crossings")
  tab.click("White Cliffs, 0 stars")
  behind = spot(tab, 17, 1, -1)
  point_at(tab, behind)
  expect text_of(tab, "#target") == "Target: 8 high"
  tab.click("Show heights")
  point_at(tab, behind)
  expect text_of(tab, "#target") == "Target: 1 deep"
}

test "the ruler lets the pointer through the volcano, and a heap in front of it needs no ruler" {
  set_time_limit(120s)
  tab = open_game()
  lob_at(tab, place_at(2, 8), :large)
  lob_at(tab, place_at(2, 8), :large)
  wait(9s)
  tab.type("Direction", "0")
  point_at(tab, spot(tab, 2, 6, 2) + Point { y: 18.0 })
  expect text_of(tab, "#direction") == "90° right"
  tab.press("h")
  point_at(tab, spot(tab, 2, 4, 1))
  expect text_of(tab, "#direction") == "90° left"
}

test "after the arrow keys, a click on the volcano or the sky still throws nothing" {
  set_time_limit(120s)
  tab = open_game()
  for at in [spot(tab, 2, 6, 2) + Point { x: 5.0, y: -37.0 }, Point { x: 550.0, y: 100.0 }] {
    point_at(tab, at)
    tab.press("right")
    click_in_place(tab)
  }

  expect text_of(tab, "#reserve") == "270 of 270"
}

test "after the arrow keys, a click out of the volcano's reach or past the reef throws nothing" {
  set_time_limit(120s)
  tab = open_game(width: 1280, height: 800)
  tab.click("Show heights")
  for at in [Point { x: 50.0, y: 182.0 }, Point { x: 640.0, y: 675.0 }] {
    point_at(tab, at)
    tab.press("right")
    click_in_place(tab)
    expect text_of(tab, "#reserve") == "270 of 270"
  }

  // This cell of the same row is just in reach.
  point_at(tab, Point { x: 155.0, y: 182.0 })
  tab.press("right")
  click_in_place(tab)
  expect last_move(tab) == some(Move.throw(-90, 18, :medium))
  expect text_of(tab, "#reserve") == "240 of 270"
}

// Diamonds.

test "a tap on a diamond in front of a cliff fills that diamond's cell" {
  set_time_limit(120s)
  tab = open_game(width: 390, height: 800)
  choose_crossing(tab, "Giant's Stair")
  send_and_skip(tab)
  wait(1s)
  tab.finger_down(sea, 195.0, 458.0)
  expect text_of(tab, "#target, #forecast, #direction, #strength")
    == "Target: 2 deep|The gap would be 9 cells, with 1/10 broad columns.|3° right|73%"
  tab.finger_up()
  tab.press("s")
  send_and_skip(tab)
  expect text_of(tab, "#target") == "Target: 2 high, broad"
  expect text_of(tab, "#report").contains("The gap is 9 cells.")
}

test "on every crossing, with the ruler on or off, the middle of each diamond aims at its own cell" {
  set_time_limit(240s)
  (width, height) = each((390, 800), (1280, 800))
  tab = open_game(width: width, height: height)
  for level in levels {
    game = after_the_goat(Game(level))
    choose_crossing(tab, level.name)
    send_and_skip(tab)
    for has_ruler in [false, true] {
      camera = camera_of(tab, has_ruler: has_ruler)
      for place in revealed(game) {
        point_at(tab, camera.project(center(place), F64(game.seabed.cells[place].height())))
        expect aim_of(tab).landing() == place
      }

      tab.press("h")
    }
  }
}

test "a cliff gives way to a diamond only where and while that's shown" {
  set_time_limit(120s)
  tab = open_game(width: 390, height: 800)
  choose_crossing(tab, "Giant's Stair")
  expect aim_from(tab, 195.0, 458.0) == (3, 83)
  send_and_skip(tab)
  expect aim_from(tab, 195.0, 442.0) == (3, 68)
  expect aim_from(tab, 195.0, 407.0) == (4, 58)
  expect aim_from(tab, 148.0, 313.0) == (19, 30)
  expect aim_from(tab, 219.0, 470.0) == (0, 90)
  tab.press("z")
  expect aim_from(tab, 195.0, 458.0) == (3, 83)
}

test "a diamond that appears under a mouse or a finger gets its throw, as the forecast says" {
  set_time_limit(180s)
  (is_finger, has_forecast) = each((false, true), (false, false), (true, true))
  tab = open_game(width: 390, height: 800)
  if not has_forecast { tab.press("f") }
  choose_crossing(tab, "Giant's Stair")
  wait(1s)
  if is_finger { tab.finger_down(sea, 195.0, 458.0) } else { tab.point_at(sea, 195.0, 458.0) }
  send_and_skip(tab)
  wait(250ms)
  expect text_of(tab, "#target, #strength") == "Target: 2 deep|73%"
  if is_finger { tab.finger_up() } else { click_in_place(tab) }

  tab.press("s")
  expect text_of(tab, "#target, #strength") == "Target: 2 high, broad|73%"
}

test "the keys can nudge the aim off a diamond that the mouse rests on" {
  set_time_limit(120s)
  tab = open_game(width: 390, height: 800)
  choose_crossing(tab, "Giant's Stair")
  send_and_skip(tab)
  expect aim_from(tab, 195.0, 458.0) == (3, 73)
  for _ in 0..3 { tab.press("up") }
  wait(1s)
  click_in_place(tab)
  expect last_move(tab) == some(Move.throw(3, 67, :medium))
}

// When a click keeps the aim as it stands.

test "a pointer that hasn't moved throws what was foreseen, though rock has risen under it" {
  set_time_limit(120s)
  has_forecast = each(true, false)
  tab = open_game()
  if not has_forecast { tab.press("f") }
  tab.press("3")
  point_at(tab, spot(tab, 12, 8, -2))
  first_aim = text_of(tab, "#direction, #strength")
  for _ in 0..2 {
    click_in_place(tab)
    tab.press("s")
    wait(1s)
  }

  expect text_of(tab, "#reserve") == "130 of 270"
  expect (text_of(tab, "#direction, #strength") == first_aim) == has_forecast
}

test "a mouse that a dialog has left over the sea throws what's foreseen" {
  set_time_limit(120s)
  tab = open_game()
  choose_crossing(tab, "The Trench")
  wait(1s)
  click_in_place(tab)
  expect last_move(tab) == some(Move.throw(20, 16, :medium))
}

// One Whopper from a win in The Shallows, with the pointer at (0, 55) and the aim at (0, 59).
fn nudge_the_last_throw(tab: BrowserTab) {
  load(tab, built(the_shallows, [(4, 48, :large), (12, 31, :large), (23, 12, :large)]))
  tab.press("3")
  expect aim_from(tab, 840.0, 370.0) == (0, 55)
  for _ in 0..2 { tab.press("right") }
  expect text_of(tab, "#forecast")
    == "The goat would cross in 17 steps for 3 stars, with 8/6 broad columns."
}

test "after the arrow keys, a click throws where they aimed, with the forecast on or off" {
  set_time_limit(120s)
  tab = open_game(width: 1280, height: 800)
  nudge_the_last_throw(tab)
  if each(false, true) { tab.press("f") }

  // A move that goes nowhere changes nothing.
  expect aim_from(tab, 840.0, 370.0) == (0, 59)
  click_in_place(tab)
  tab.press("s")
  expect text_of(tab, "#report") == "The goat crossed in 17 steps, with a climb of 1!"
  expect tab.count(css(".goals .lit")) == 3
}

test "after the arrow keys, moving the pointer aims by the pointer again" {
  set_time_limit(120s)
  tab = open_game(width: 1280, height: 800)
  nudge_the_last_throw(tab)
  expect aim_from(tab, 845.0, 370.0) == (0, 55)
  click_in_place(tab)
  tab.press("s")
  expect text_of(tab, "#report") == "The goat crossed in 17 steps, with a climb of 3!"
  expect tab.count(css(".goals .lit")) == 2
  expect text_of(tab, ".goals li:last-child") == "5/6 broad columns"
}

test "with no forecast, arrows that cancel out hold the aim, but a change of size doesn't" {
  set_time_limit(120s)
  (is_nudged, thrown, target) = each(
    (false, Move.throw(15, 39, :small), "3 high, medium"),
    (true, Move.throw(10, 41, :small), "5 high, medium"),
  )
  tab = open_game(width: 1280, height: 800)
  for key in ["f", "3"] { tab.press(key) }
  click_at(tab, Point { x: 679.0, y: 434.0 })
  for key in ["s", "1"] { tab.press(key) }
  if is_nudged {
    for key in ["right", "left"] { tab.press(key) }
  }

  click_in_place(tab)
  tab.press("s")
  expect last_move(tab) == some(thrown) and text_of(tab, "#target") == "Target: {target}"
}

test "whatever is done while the mouse rests, its click throws the aim that's shown" {
  set_time_limit(240s)
  has_forecast = each(true, false)
  var rng = random.new(1)
  tab = open_game(width: 400, height: 600)
  load(tab, Road(giants_stair))
  tab.press("1")
  if not has_forecast { tab.press("f") }
  for _ in 0..12 {
    point_at(tab, spot(tab, 8 + rng.below(12), 4 + rng.below(6), 0))
    for _ in 0..3 {
      match rng.below(5) {
        0 => tab.press_in("Lob", ["up", "down", "left", "right"][rng.below(4)])
        1 => tab.press_in(["Direction", "Strength"][rng.below(2)], "pageup")
        2 => send_and_skip(tab)
        3 => tab.press(["h", "z", "s"][rng.below(3)])
        else => {
          touched = spot(tab, 8 + rng.below(12), 11, 0)
          tab.finger_down(sea, touched.x, touched.y)
          tab.finger_up()
        }
      }
    }

    // With the forecast off, only the keys and the sliders overrule the mouse.
    if not has_forecast { tab.press_in("Lob", ["up", "down", "left"][rng.below(3)]) }
    wait(250ms)
    (shown, lava) = (aim_of(tab), text_of(tab, "#reserve"))
    click_in_place(tab)
    expect text_of(tab, "#reserve") != lava
    expect last_move(tab) == some(Move.throw(shown.direction, shown.strength, :small))
  }
}

test "a second tap on a spot throws what was foreseen, or with no forecast at the rock that rose" {
  set_time_limit(120s)
  (has_forecast, second, columns) =
    each((true, Move.throw(10, 41, :large), 1), (false, Move.throw(15, 39, :large), 0))
  tab = open_game(width: 1280, height: 800)
  if not has_forecast { tab.press("f") }
  tab.press("3")
  for thrown in [Move.throw(10, 41, :large), second] {
    tab.finger_down(sea, 679.0, 434.0)
    tab.finger_up()
    expect last_move(tab) == some(thrown)
    tab.click("Skip")
  }

  expect text_of(tab, ".goals li:last-child, #reserve") == "{columns}/6 broad columns|130 of 270"
}

test "a finger heeds neither the keys nor the sliders, even on the spot of its last tap" {
  set_time_limit(120s)
  tab = open_game()
  bed = spot(tab, 12, 8, -2)
  for (control, key) in [("Lob", "1"), ("Lob", "right"), ("Direction", "left")] {
    tab.press_in(control, key)
    tab.finger_down(sea, bed.x, bed.y)
    tab.finger_up()
    expect last_move(tab) == some(Move.throw(10, 41, :small))
    tab.press("z")
  }
}
