// Tests of the goals in the heading.
import random
import test_tabs { BrowserTab, css, wait }
import ./page_helpers { choose_crossing, lob_by_aim, open_game }

with test_tabs

// What a screen reader calls the marks on the par and column goals.
fn marks(tab: BrowserTab) -> List<Text> {
  [2, 3].map(goal => tab.name_of(css(".goals li:nth-child({goal}) .mark")))
}

test "the goals show what's met so far, and no star is lit until the goat is across" {
  set_time_limit(180s)
  tab = open_game(width: 400, height: 600)
  lob_by_aim(tab, 4, 48, :large)
  wait(9s)
  lob_by_aim(tab, 23, 12, :small)
  wait(4s)
  expect marks(tab) == ["Met so far", "Not met yet"]
  for (direction, strength) in [(14, 26), (3, 68)] {
    lob_by_aim(tab, direction, strength, :large)
    wait(9s)
  }

  tab.click("Send the goat")
  wait(2s)
  expect marks(tab) == ["Met so far", "Met so far"] and tab.count(css(".goals .lit")) == 0
  wait(4s)
  expect tab.count(css(".goals .mark")) == 0 and tab.count(css(".goals .lit")) == 3
}

test "par is met by five Spits, and missed by six" {
  set_time_limit(120s)
  tab = open_game(width: 400, height: 600)
  for key in ["1", "l", "l", "l", "l", "l"] { tab.press(key) }
  expect marks(tab)[0] == "Met so far"
  tab.press("l")
  expect marks(tab)[0] == "Missed"
}

fn number_before(text: Str, separator: u8) -> Int {
  text.cut(separator).0.to_int() else panic("a goal begins with its figure")
}

test "at any point of any play, each mark agrees with its figure, and has a shape of its own" {
  set_time_limit(240s)
  (crossing, broad_goal) = each(("The Shallows", 6), ("White Cliffs", 12))
  var rng = random.new(1), shapes = Map<Text, Text?>()
  tab = open_game(width: 400, height: 600)
  choose_crossing(tab, crossing)
  tab.type("Strength", "35")
  tab.focus("Lob")
  for _ in 0..16 {
    tab.press(["1", "1", "3"][rng.below(3)])
    tab.press(["l", "l", "l", "z"][rng.below(4)])
    wait(1s * rng.below(5))
    [_, throws, columns] = tab.texts(css(".goals li")) else panic("there are three goals")
    par_mark = if number_before(throws, ' ') <= 5 { "Met so far" } else { "Missed" }
    column_mark = if number_before(columns, '/') >= broad_goal {
      "Met so far"
    } else {
      "Not met yet"
    }

    expect marks(tab) == [par_mark, column_mark]
    for at, mark in marks(tab) {
      shapes[mark] = tab.attribute(css(".goals li:nth-child({at + 2}) .mark path"), "d")
    }
  }

  expect Set.of(shapes.values()).size == 3
}
