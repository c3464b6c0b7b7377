// Tests of the keyboard shortcuts.
import test_tabs { BrowserTab, wait }
import ./canvas_helpers { spot }
import ./page_helpers { aim_of, open_game, set_aim, text_of }
import ./rules/aim { Aim }
import ./rules/grid { Point, columns }

with test_tabs

test "the keys aim, throw, undo and call the goat" {
  tab = open_game()
  for key in ["up", "up", "down", "right", "right", "left", "3", "l", "1", "l"] { tab.press(key) }
  expect text_of(tab, "#reserve, #direction, #strength") == "190 of 270|18° right|18%"
  tab.press("z")
  expect text_of(tab, "#reserve") == "200 of 270"
  for key in ["r", "g", "l"] { tab.press(key) }
  expect text_of(tab, "#reserve") == "270 of 270" and tab.is_disabled("Send the goat")
}

test "an arrow key moves just the slider that has the focus" {
  tab = open_game()
  tab.press_in("Direction", "right")
  expect text_of(tab, "#direction, #strength") == "21° right|16%"
}

test "the keys rest while the help is open" {
  tab = open_game()
  tab.click("How to play")
  expect tab.is_visible("A small volcano wants a road")
  for key in ["l", "escape", "l"] { tab.press(key) }
  expect text_of(tab, "#reserve") == "240 of 270"
}

fn hold(tab: BrowserTab, key: Str) {
  tab.key_down(key)
  for _ in 0..3 { tab.key_repeat(key) }
  tab.key_up(key)
}

test "a held key throws or undoes only once, but sweeps the aim" {
  set_time_limit(120s)
  tab = open_game()
  for key in ["l", "l", "l"] { hold(tab, key) }
  expect text_of(tab, "#reserve") == "180 of 270"
  for key in ["z", "up", "right"] { hold(tab, key) }
  expect text_of(tab, "#reserve, #direction, #strength") == "210 of 270|12° right|24%"
}

test "a key that's held on the Lob button throws only once" {
  tab = open_game()
  tab.focus("Lob")
  hold(tab, each("space", "enter"))
  expect text_of(tab, "#reserve") == "240 of 270"
}

test "the arrow keys turn with the map" {
  tab = open_game(width: 600, height: 900)
  tab.press("down")
  expect text_of(tab, "#direction, #strength") == "20° right|18%"
  tab.press("left")
  expect text_of(tab, "#direction, #strength") == "22° right|18%"
  tab.resize(1280, 800)
  wait(500ms)
  tab.press("down")
  expect text_of(tab, "#direction, #strength") == "24° right|18%"
  tab.press("left")
  expect text_of(tab, "#direction, #strength") == "24° right|16%"
}

fn spot_of(tab: BrowserTab, aim: Aim) -> Point {
  spot(tab, aim.landing() % columns, aim.landing() / columns, 0)
}

fn label_of(before: Aim, after: Aim) -> Str {
  if after.strength > before.strength { return "Stronger" }
  if after.strength < before.strength { return "Weaker" }
  if after.direction > before.direction { "Turn right" } else { "Turn left" }
}

test "in any window, each arrow moves the aim the way that it points, as the help says" {
  set_time_limit(240s)
  tab = open_game()
  for (width, height) in [(375, 553), (390, 800), (700, 750), (600, 900), (900, 600)] {
    tab.click("How to play")
    tab.resize(width, height)
    wait(500ms)
    help = text_of(tab, "dialog dl")
    tab.press("escape")
    for (key, cap, x, y) in [
      ("right", "→", 1.0, 0.0), ("down", "↓", 0.0, 1.0), ("left", "←", -1.0, 0.0),
      ("up", "↑", 0.0, -1.0),
    ] {
      tab.type("Direction", "0")
      tab.type("Strength", "40")
      tab.focus("Lob")
      before = aim_of(tab)
      for _ in 0..2 { hold(tab, key) }
      after = aim_of(tab)
      moved = spot_of(tab, after) - spot_of(tab, before)
      expect moved.x * x + moved.y * y > moved.length() * 0.9
      expect help.contains("{label_of(before, after)} {cap}")
    }
  }
}

test "the arrow keys stop at the ends of the aim's range" {
  set_time_limit(120s)
  tab = open_game(width: 1280, height: 800)
  for (direction, strength, arrows, shown) in [
    (89, 1, ["down", "left"], "90° right|0%"),
    (-89, 99, ["up", "right"], "90° left|100%"),
  ] {
    set_aim(tab, direction, strength, :medium)
    tab.focus("Lob")
    for _ in 0..2 {
      for key in arrows { tab.press(key) }
      expect text_of(tab, "#direction, #strength") == shown
    }
  }

  expect text_of(tab, "#target") == "Target: 7 deep"
}
