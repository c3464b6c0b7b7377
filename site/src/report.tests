// Tests of the report, and of the goat's footprints, which have to agree with it.
import test_tabs { BrowserTab, css, wait }
import ./canvas_helpers { cells_with, footprint_gold, sea }
import ./page_helpers { load, lob_by_aim, open_game, send_and_skip, set_aim, text_of }
import ./rules/aim { BlobSize }
import ./rules/fixtures {
  after_the_goat, built, drowned_crater, giants_stair, serpents_back, strait, the_shallows,
  the_trench, trek_of, white_cliffs,
}
import ./rules/game { Game }
import ./rules/grid { Place, Point, cell_count, neighbors }
import ./rules/level { Level, goat_home }
import ./words

with test_tabs

test "a report gives both the gap and the red steps" {
  set_time_limit(120s)
  road = built(drowned_crater, [(30, 16, :large)])
  trek = trek_of(after_the_goat(road.game))
  expect Set.of(trek.steep_steps.map(step => step.to)).size == 1
  tab = open_game()
  load(tab, road)
  tab.click("Send the goat")
  wait(3s)
  expect text_of(tab, "#report")
    == "The goat found no way on. The red steps are too steep, as its limit is 2. "
      + "The gap is 6 cells. Lob more lava to mend the road."
}

test "the report gives the climb, which the forecast doesn't mention" {
  set_time_limit(120s)
  tab = open_game(width: 400, height: 600)
  load(tab, built(the_shallows, [(4, 48, :large), (12, 31, :large), (23, 12, :large)]))
  set_aim(tab, 3, 68, :large)
  expect text_of(tab, "#forecast")
    == "The goat would cross in 17 steps for 3 stars, with 8/6 broad columns."
  tab.click("Lob")
  tab.click("Skip")
  expect text_of(tab, "#report") == "The goat crossed in 17 steps, with a climb of 3!"
  expect tab.count(css(".goals .lit")) == 3
}

test "a climb of nothing is written as 0" {
  plain = Level { ..strait(10), chart: "a".repeat(cell_count) }
  expect words.report(after_the_goat(Game(plain)), 0)
    == "The goat crossed in 7 steps, with a climb of 0!"
}

// The footprints on the canvas, in order from the goat's home. The goat stands on the last.
fn footprints(tab: BrowserTab, game: Game) -> List<Place> {
  wait(4s)
  prints = cells_with(tab, game, footprint_gold, Point {}) + [game.level.goal]
  var way: List<Place> = [goat_home]
  while neighbors(way[way.size - 1]).first_where(to => prints.has(to) and not way.has(to))
      is some(next) {
    way.push(next)
  }

  expect Set.of(way) == Set.of(prints)
  way
}

fn rises_along(game: Game, way: [Place]) -> Int {
  heights = way.map(place => game.seabed.cells[place].height())
  List.filled_by(way.size - 1, at => max(0, heights[at + 1] - heights[at])).sum()
}

test "the footprints lie on a way with the climb that's reported" {
  set_time_limit(180s)
  road = built(the_trench, [
    (-10, 41, :large), (-23, 12, :large), (0, 65, :large), (-8, 51, :large), (-14, 26, :large),
  ])
  tab = open_game()
  load(tab, road)
  send_and_skip(tab)
  expect text_of(tab, "#report") == "The goat crossed in 23 steps, with a climb of 4!"
  expect tab.count(css(".goals .lit")) == 3
  way = footprints(tab, road.game)
  expect way.size == 24 and rises_along(road.game, way) == 4
}

test "the report and the footprints are the same after waiting, after Skip and after a reload" {
  set_time_limit(240s)
  road = built(serpents_back, [
    (-4, 58, :large), (7, 28, :large), (-5, 43, :medium), (16, 21, :large), (0, 65, :large),
    (0, 45, :large), (30, 16, :medium),
  ])
  report = "The goat crossed in 19 steps, with a climb of 2!"
  tab = open_game()
  load(tab, road)
  tab.click("Send the goat")
  wait(6s)
  way = footprints(tab, road.game)
  expect text_of(tab, "#report") == report and way.size == 20 and rises_along(road.game, way) == 2
  tab.click("Undo")
  expect text_of(tab, "#report") != report
  send_and_skip(tab)
  expect text_of(tab, "#report") == report and footprints(tab, road.game) == way
  tab.reload()
  expect text_of(tab, "#report") == report and footprints(tab, road.game) == way
}

test "in the smallest windows, the whole report has its button beside it, and the map stays put" {
  set_time_limit(180s)
  (width, height) = each((390, 800), (375, 553), (640, 360))
  tab = open_game(width: width, height: height)
  map = tab.bounding_box(sea)
  load(tab, built(white_cliffs, [
    (4, 58, :large), (10, 41, :large), (11, 59, :large), (16, 21, :large),
  ]))
  send_and_skip(tab)
  expect text_of(tab, ".report > *")
    == "The goat crossed in 16 steps, with a climb of 7!|Next crossing"
  expect tab.count(css(".goals .lit")) == 2 and tab.bounding_box(sea) == map
  expect_report_in_view(tab, width, height)

  // The last crossing has the widest button.
  aims = [(3, 83), (7, 93), (22, 25), (8, 51), (7, 65), (30, 16), (-2, 93)]
  load(
    tab,
    built(giants_stair, aims.map(((direction, strength)) => (direction, strength, BlobSize.large))),
  )
  send_and_skip(tab)
  expect tab.is_visible("See all your stars") and tab.bounding_box(sea) == map
  expect_report_in_view(tab, width, height)
}

fn expect_report_in_view(tab: BrowserTab, width: Int, height: Int) {
  (line, button) = (tab.bounding_box(css("#report")), tab.bounding_box(css(".report button")))
  expect 0.0 <= line.x and line.x + line.width <= button.x and button.x + button.width <= F64(width)
  for part in [line, button] { expect 0.0 <= part.y and part.y + part.height <= F64(height) }
}

test "the crossing's hint stands until the second throw, and Undo brings it back" {
  set_time_limit(120s)
  tab = open_game(width: 1280, height: 800)
  lob_by_aim(tab, 4, 48, :large)
  wait(2s)
  expect text_of(tab, "#target") == "Target: molten"
    and text_of(tab, "#report") == the_shallows.hint
  tab.click("Skip")
  lob_by_aim(tab, 12, 31, :large)
  expect text_of(tab, "#report")
    == "The goat sets out when the lava runs out. If the road looks ready, send it now."
  tab.click("Undo")
  expect text_of(tab, "#report") == the_shallows.hint
}
