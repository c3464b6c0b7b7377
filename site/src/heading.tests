import test_tabs { BrowserTab, css, wait }
import ./playing { lob_by_aim, open_game, text_of }

with test_tabs

// What a screen reader calls the marks on the par and column goals.
fn marks(tab: BrowserTab) -> List<Text> {
  [2, 3].map(goal => tab.name_of(css(".goals li:nth-child({goal}) .mark")))
}

test "the goals show what's met so far, and no star is lit until the goat is across" {
  set_time_limit(180s)
  tab = open_game(width: 400, height: 600)
  lob_by_aim(tab, 4, 48, :large)
  wait(9s)
  lob_by_aim(tab, 23, 12, :small)
  wait(4s)
  expect marks(tab) == ["Met so far", "Not met yet"]
  for (direction, strength) in [(14, 26), (3, 68)] {
    lob_by_aim(tab, direction, strength, :large)
    wait(9s)
  }

  tab.click("Send the goat")
  wait(2s)
  expect marks(tab) == ["Met so far", "Met so far"] and tab.count(css(".goals .lit")) == 0
  wait(4s)
  expect tab.count(css(".goals .mark")) == 0 and tab.count(css(".goals .lit")) == 3
}

test "par is met by five Spits, and missed by six" {
  set_time_limit(120s)
  tab = open_game(width: 400, height: 600)
  for key in ["1", "l", "l", "l", "l", "l"] { tab.press(key) }
  expect marks(tab)[0] == "Met so far"
  tab.press("l")
  expect marks(tab)[0] == "Missed"
}
