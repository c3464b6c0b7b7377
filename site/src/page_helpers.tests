// Helpers that play the game in a browser, by its controls and keys. There are no tests here.
import json
import test_tabs { BrowserTab, css, open_blank_tab, wait }
import ./rules/aim { Aim, BlobSize }
import ./rules/fixtures { throw_at, throws_to_the_cliffs }
import ./rules/grid { Place, place_at }
import ./rules/road { Road }

pub fn open_game(width: Int = 1100, height: Int = 700) -> BrowserTab {
  tab = open_blank_tab()
  tab.resize(width, height)
  tab.set_frame_rate(4)
  tab.visit("/")
  wait(500ms)
  tab
}

pub fn text_of(tab: BrowserTab, selector: Str) -> Text { tab.texts(css(selector)).join("|") }

pub fn choose_crossing(tab: BrowserTab, name: Str) {
  tab.click("Crossings")
  tab.click("{name}, 0 stars")
}

// Throws by the sliders, since the rock that's already there may hide the cell from a pointer.
pub fn lob_at(tab: BrowserTab, place: Place, size: BlobSize) {
  (direction, strength, _) = throw_at(place, size)
  lob_by_aim(tab, direction, strength, size)
}

pub fn aim_of(tab: BrowserTab) -> Aim {
  direction = tab.value("Direction").to_int() else panic("a slider has a number")
  strength = tab.value("Strength").to_int() else panic("a slider has a number")
  Aim { direction, strength }
}

pub fn set_aim(tab: BrowserTab, direction: Int, strength: Int, size: BlobSize) {
  tab.type("Direction", "{direction}")
  tab.type("Strength", "{strength}")
  tab.click("{size.label}, {size.units} units")
}

pub fn lob_by_aim(tab: BrowserTab, direction: Int, strength: Int, size: BlobSize) {
  set_aim(tab, direction, strength, size)
  tab.click("Lob")
}

pub fn send_and_skip(tab: BrowserTab) {
  for key in ["g", "s"] { tab.press(key) }
}

pub fn bridge_the_shallows(tab: BrowserTab) {
  lob_at(tab, place_at(13, 7), :large)
  lob_at(tab, place_at(6, 8), :small)
  wait(7s)
  lob_at(tab, place_at(9, 8), :large)
  lob_at(tab, place_at(17, 7), :large)
}

pub fn fail_at_the_cliffs(tab: BrowserTab) {
  choose_crossing(tab, "White Cliffs")
  for (direction, strength, size) in throws_to_the_cliffs {
    lob_by_aim(tab, direction, strength, size)
    wait(9s)
  }

  tab.click("Send the goat")
  wait(5s)
}

// Opening a saved road is much quicker than playing it.
pub fn load(tab: BrowserTab, road: Road) {
  name = road.game.level.name
  tab.store(:local, "causeway", `{"level":"` + name + `"}`)
  tab.store(:local, "causeway-road/{name}", json.encode(road.moves))
  tab.reload()
  wait(500ms)
}
