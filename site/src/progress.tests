import random
import test_tabs { BrowserTab, wait }
import ./playing { aims_to_the_cliffs, choose_crossing, lob_by_aim, open_game, text_of }
import ./rules/aim { BlobSize }
import ./rules/levels { levels }

with test_tabs

test "three Whoppers in White Cliffs are still there after a reload" {
  set_time_limit(120s)
  tab = open_game()
  choose_crossing(tab, "White Cliffs")
  for (direction, strength) in aims_to_the_cliffs { lob_by_aim(tab, direction, strength, :large) }
  tab.reload()
  expect text_of(tab, "#level, #reserve") == "White Cliffs|90 of 300"
}

// The figures, the goat's verdict, and the cells along the line of the throws.
fn outcome(tab: BrowserTab) -> List<Text> {
  var seen: List<Text> = [text_of(tab, ".goals, #report, #reserve")]
  tab.type("Direction", "15")
  for strength in [20, 25, 30] {
    tab.type("Strength", "{strength}")
    seen.push(text_of(tab, "#target"))
  }

  seen
}

test "however its throws were timed, a road and each Undo of it turn out the same on a new visit" {
  set_time_limit(240s)
  var rng = random.new(each(1, 2))
  first = open_game(width: 400, height: 600)
  for _ in 0..3 {
    lob_by_aim(first, 15, 20 + rng.below(10), BlobSize.all[1 + rng.below(2)])
    wait(250ms * rng.below(12))
  }

  first.press("g")
  later = open_game(width: 400, height: 600)
  for _ in 0..4 {
    wait(12s)
    expect outcome(later) == outcome(first)
    for tab in [first, later] { tab.press("z") }
  }

  expect text_of(later, "#reserve") == "270 of 270" and later.is_disabled("Undo")
}

// Here a road is just its count of Dollops. A tab has a trail of roads for each crossing that it
// has opened, which Undo walks back along.
data ModelTab { shown: Int = 0, trails: Map<Int, List<Int>> = Map() }

test "whatever two tabs do, a reload gives each crossing the road that was changed last" {
  set_time_limit(240s)
  var rng = random.new(each(1, 2))
  tabs = [open_game(width: 400, height: 600), open_game(width: 400, height: 600)]
  var models = List.filled(2, ModelTab { trails: Map.of([0], shown => (shown, List.filled(1, 0))) })
  var kept = [0, 0], last_opened = 0
  for _ in 0..60 {
    which = rng.below(2)
    tab = tabs[which]
    edit model = models[which]
    match rng.below(8) {
      0 => {
        model.shown = 1 - model.shown
        last_opened = model.shown
        choose_crossing(tab, levels[model.shown].name)
      }
      1 | 2 => {
        tab.reload()
        model = ModelTab { shown: last_opened }
      }
      else => {
        key = ["l", "l", "l", "l", "z", "z", "r"][rng.below(7)]
        tab.press(key)
        edit trail = model.trails[model.shown]
        road = trail[trail.size - 1]
        match key {
          "l" if road * 30 < levels[model.shown].supply => trail.push(road + 1)
          "z" if trail.size > 1 => _ = trail.pop()
          "r" if road > 0 => trail.push(0)
          else => continue
        }

        kept[model.shown] = trail[trail.size - 1]
      }
    }

    (shown, supply) = (model.shown, levels[model.shown].supply)
    roads = model.trails.get_or_insert(shown, List.filled_by(kept[shown] + 1, count => count))
    expect text_of(tab, "#reserve") == "{supply - 30 * roads[roads.size - 1]} of {supply}"
    expect tab.is_disabled("Undo") == (roads.size == 1)
  }
}
