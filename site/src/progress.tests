// Tests of saving, reloading and playing in two tabs.
import json
import random
import test_tabs { BrowserTab, css, wait }
import ./page_helpers { bridge_the_shallows, choose_crossing, lob_by_aim, open_game, text_of }
import ./rules/aim { BlobSize }
import ./rules/fixtures { throws_to_the_cliffs }
import ./rules/levels { levels }
import ./rules/road { Road }

with test_tabs

test "three Whoppers in White Cliffs are still there after a reload" {
  set_time_limit(120s)
  tab = open_game()
  choose_crossing(tab, "White Cliffs")
  for (direction, strength, size) in throws_to_the_cliffs {
    lob_by_aim(tab, direction, strength, size)
  }

  tab.reload()
  expect text_of(tab, "#level, #reserve") == "White Cliffs|90 of 300"
}

// The throws, the broad columns and the lava that's left.
fn figures(tab: BrowserTab) -> Text { text_of(tab, ".goals li + li, #reserve") }

fn begin_the_shallows(tab: BrowserTab) {
  lob_by_aim(tab, 4, 48, :large)
  wait(9s)
  lob_by_aim(tab, 23, 12, :small)
  wait(4s)
}

test "a road is finished over several reloads, one of them with a blob in the air" {
  set_time_limit(180s)
  tab = open_game(width: 400, height: 600)
  begin_the_shallows(tab)
  tab.reload()
  expect figures(tab) == "2 throws, par 5|2/6 broad columns|190 of 270"
  lob_by_aim(tab, 14, 26, :large)
  wait(9s)
  lob_by_aim(tab, 3, 68, :large)
  tab.reload()
  tab.click("Send the goat")
  wait(6s)
  for _ in 0..2 {
    expect text_of(tab, "#report") == "The goat crossed in 17 steps, with a climb of 5!"
    expect figures(tab) == "4 throws, par 5|6/6 broad columns|50 of 270"
    expect tab.count(css(".goals .lit")) == 3
    tab.reload()
  }
}

test "a crossing that isn't open keeps its verdict, and the columns that its timing made" {
  set_time_limit(180s)
  (pause, broad) = each((9s, 12), (0s, 20))
  tab = open_game(width: 400, height: 600)
  choose_crossing(tab, "White Cliffs")
  for (direction, strength, size) in throws_to_the_cliffs {
    lob_by_aim(tab, direction, strength, size)
    wait(pause)
  }

  tab.click("Send the goat")
  wait(14s - pause)
  expect figures(tab) == "3 throws, par 5|{broad}/12 broad columns|90 of 300"
  choose_crossing(tab, "The Trench")
  tab.reload()
  choose_crossing(tab, "White Cliffs")
  expect figures(tab) == "3 throws, par 5|{broad}/12 broad columns|90 of 300"
  expect text_of(tab, "#report").contains("The red steps are too steep")
}

test "what was undone or started over stays gone" {
  set_time_limit(120s)
  tab = open_game(width: 400, height: 600)
  begin_the_shallows(tab)
  tab.reload()
  tab.click("Undo")
  expect text_of(tab, "#reserve") == "200 of 270"
  tab.reload()
  expect text_of(tab, "#reserve") == "200 of 270"
  tab.click("Start over")
  tab.reload()
  tab.type("Direction", "4")
  tab.type("Strength", "48")
  expect text_of(tab, "#target, #reserve") == "Target: 2 deep|270 of 270"
}

// These are written out, so that a change which would spoil people's saves fails a test.
const road_to_the_cliffs = `[{"pause":0,"move":{"throw":[19,16,"large"]}},`
  + `{"pause":0,"move":{"throw":[11,36,"large"]}},{"pause":0,"move":{"throw":[8,51,"large"]}}]`

const whopper = `{"pause":0,"move":{"throw":[4,48,"large"]}}`

test "a road that can't be right costs no star and no other road, and nor does a missing one" {
  set_time_limit(120s)
  tab = open_game(width: 400, height: 600)
  tab.store(:local, "causeway-road/White Cliffs", road_to_the_cliffs)
  spoiled: List<Text?> = [
    none,
    "nonsense",
    "[{whopper.replace("48", "480")}]",
    "[{whopper.replace("0", "-1")}]",
    "[{List.filled(5, whopper).join(",")}]",
  ]
  for text in spoiled {
    tab.store(:local, "causeway", `{"stars":{"The Shallows":["crossing","par","masonry"]}}`)
    tab.store(:local, "causeway-road/The Shallows", text)
    tab.reload()
    expect text_of(tab, "#reserve") == "270 of 270" and tab.is_disabled("Undo")
    tab.click("Crossings")
    expect tab.is_visible("The Shallows, 3 stars")
    tab.click("White Cliffs, 0 stars")
    expect figures(tab) == "3 throws, par 5|20/12 broad columns|90 of 300"
  }
}

test "a goat that was on its way earns its stars, whichever crossing the page opens at" {
  set_time_limit(180s)
  leaves = each(false, true)
  tab = open_game(width: 400, height: 600)
  bridge_the_shallows(tab)
  tab.click("Send the goat")
  if leaves {
    wait(9s)
    expect text_of(tab, "#report") == "The goat is trying the crossing…"
    choose_crossing(tab, "The Trench")
  }

  tab.reload()
  if leaves { choose_crossing(tab, "The Shallows") }
  expect text_of(tab, "#report") == "The goat crossed in 17 steps, with a climb of 5!"
  tab.click("Start over")
  tab.reload()
  tab.click("Crossings")
  expect tab.is_visible("The Shallows, 3 stars")
}

test "two tabs that play different crossings keep both roads" {
  set_time_limit(120s)
  tabs = [open_game(width: 400, height: 600), open_game(width: 400, height: 600)]
  lob_by_aim(tabs[0], 20, 16, :large)
  choose_crossing(tabs[1], "The Trench")
  lob_by_aim(tabs[1], 20, 16, :small)
  for tab in tabs { tab.reload() }
  for tab in tabs {
    expect text_of(tab, "#level, #reserve") == "The Trench|410 of 420"
    choose_crossing(tab, "The Shallows")
    expect text_of(tab, "#reserve") == "200 of 270"
  }
}

test "the game plays while the browser refuses to save, and saves the whole road once it can" {
  set_time_limit(120s)
  tab = open_game(width: 400, height: 600)
  tab.set_storage_full(true)
  for key in ["l", "l", "l", "z"] { tab.press(key) }
  choose_crossing(tab, "The Trench")
  choose_crossing(tab, "The Shallows")
  expect text_of(tab, "#reserve") == "210 of 270" and tab.stored_keys(:local).is_empty()
  tab.set_storage_full(false)
  tab.press("l")
  tab.reload()
  expect text_of(tab, "#reserve") == "180 of 270"
}

test "after a reload, Undo takes back every move of the longest road that there can be" {
  set_time_limit(480s)
  level = levels.max_by(level => level.supply) else panic("there are levels")
  var longest = Road(level)
  while longest.game.reserve > 0 {
    longest.make(:call_goat)
    while longest.game.verdict() is none { _ = longest.tick() }
    longest.make(:throw(-20, 20 + longest.game.throws, :small))
  }

  tab = open_game(width: 400, height: 600)
  tab.store(:local, road_key(level.name), json.encode(longest.moves))
  tab.reload()
  choose_crossing(tab, level.name)
  expect text_of(tab, "#reserve") == "0 of 600"
  for _ in 0..119 { tab.press("z") }
  expect text_of(tab, "#reserve") == "600 of 600" and tab.is_disabled("Send the goat")
  tab.press("z")
  expect tab.is_enabled("Send the goat") and tab.is_disabled("Undo")
}

// The figures, the goat's verdict, and the cells along the line of the throws.
fn outcome(tab: BrowserTab) -> List<Text> {
  var seen: List<Text> = [text_of(tab, ".goals, #report, #reserve")]
  tab.type("Direction", "15")
  for strength in [20, 25, 30] {
    tab.type("Strength", "{strength}")
    seen.push(text_of(tab, "#target"))
  }

  seen
}

test "however its throws were timed, a road and each Undo of it turn out the same on a new visit" {
  set_time_limit(480s)
  var rng = random.new(each(1, 2))
  first = open_game(width: 400, height: 600)
  for _ in 0..3 {
    lob_by_aim(first, 15, 20 + rng.below(10), BlobSize.all[1 + rng.below(2)])
    wait(250ms * rng.below(12))
  }

  first.press("g")
  later = open_game(width: 400, height: 600)
  for _ in 0..4 {
    wait(12s)
    expect outcome(later) == outcome(first)
    for tab in [first, later] { tab.press("z") }
  }

  expect text_of(later, "#reserve") == "270 of 270" and later.is_disabled("Undo")
}

// Here a road is just its count of Dollops. A tab has a trail of roads for each crossing that it
// has opened, which Undo walks back along.
data ModelTab { shown: Int = 0, trails: Map<Int, List<Int>> = Map() }

test "whatever two tabs do, a reload gives each crossing the road that was changed last" {
  set_time_limit(480s)
  var rng = random.new(each(1, 2))
  tabs = [open_game(width: 400, height: 600), open_game(width: 400, height: 600)]
  var models = List.filled(2, ModelTab { trails: Map.of([0], shown => (shown, List.filled(1, 0))) })
  var kept = [0, 0], last_opened = 0
  for _ in 0..60 {
    which = rng.below(2)
    tab = tabs[which]
    edit model = models[which]
    match rng.below(8) {
      0 => {
        model.shown = 1 - model.shown
        last_opened = model.shown
        choose_crossing(tab, levels[model.shown].name)
      }
      1 | 2 => {
        tab.reload()
        model = ModelTab { shown: last_opened }
      }
      else => {
        key = ["l", "l", "l", "l", "z", "z", "r"][rng.below(7)]
        tab.press(key)
        edit trail = model.trails[model.shown]
        road = trail[trail.size - 1]
        match key {
          "l" if road * 30 < levels[model.shown].supply => trail.push(road + 1)
          "z" if trail.size > 1 => _ = trail.pop()
          "r" if road > 0 => trail.push(0)
          else => continue
        }

        kept[model.shown] = trail[trail.size - 1]
      }
    }

    (shown, supply) = (model.shown, levels[model.shown].supply)
    roads = model.trails.get_or_insert(shown, List.filled_by(kept[shown] + 1, count => count))
    expect text_of(tab, "#reserve") == "{supply - 30 * roads[roads.size - 1]} of {supply}"
    expect tab.is_disabled("Undo") == (roads.size == 1)
  }
}

test "a save that makes no sense opens the first crossing" {
  tab = open_game()
  tab.store(:local, "causeway", each("nonsense", `{"level":"Atlantis"}`))
  tab.reload()
  expect text_of(tab, "#level") == "The Shallows"
}
