// Tests that a goat that failed can be seen.
import test_tabs { BoundingBox, BrowserTab, css, wait }
import ./canvas_helpers { camera_of, coat_in }
import ./page_helpers { load, open_game, text_of }
import ./rules/fixtures { built, giants_stair, the_trench }
import ./rules/game { Game }
import ./rules/grid { Point, center }
import ./scene/goat { stuck_at }

with test_tabs

// It's looked for from just above its cell to well below.
fn expect_goat_in_view(tab: BrowserTab, game: Game) {
  place = stuck_at(game) else panic("the goat has failed")
  foot = camera_of(tab).project(center(place), F64(game.seabed.cells[place].height()))
  coat = coat_in(tab, Point { x: foot.x - 12.0, y: max(0.0, foot.y - 30.0) }, 28, 88)
  expect coat.size >= 25
  heading = tab.bounding_boxes(css("hgroup, .goals li, .tools button"))
  for at in coat {
    // Its horns are above its coat.
    up_to_horns = BoundingBox { x: at.x, y: at.y - 5.0, width: 1.0, height: 6.0 }
    expect up_to_horns.y >= 0.0 and not heading.any(part => part.overlaps(up_to_horns))
  }
}

test "a goat that failed at the top of The Trench is clear of the goals" {
  set_time_limit(180s)
  road = built(the_trench, [
    (-51, 18, :large), (51, 18, :small), (7, 61, :small), (90, 7, :small), (-60, 20, :large),
    (26, 59, :small), (0, 65, :large), (38, 47, :small), (-60, 15, :large), (-60, 20, :medium),
    (-60, 15, :large),
  ])
  tab = open_game(width: 640, height: 360)
  load(tab, road)
  expect text_of(tab, "#report")
    == "The goat ran out of dry road. The gap is 9 cells. The lava has run out."
  expect text_of(tab, ".goals li") == "Get the goat across|11 throws, par 6|2/6 broad columns"
  expect_goat_in_view(tab, road.game)
}

test "in the smallest windows, a goat that failed high on the map is in plain view" {
  set_time_limit(240s)
  var road = each(
    built(the_trench, [(-52, 23, :large), (-60, 15, :large), (-60, 15, :large)]),
    built(giants_stair, [
      (-72, 14, :large), (-73, 18, :large), (-67, 22, :large), (-67, 22, :large), (-76, 25, :large),
      (-85, 26, :large), (-69, 10, :large),
    ]),
  )
  road.finish()
  tab = open_game(width: 400, height: 600)
  load(tab, road)
  for (width, height) in [(390, 800), (375, 553), (640, 360)] {
    tab.resize(width, height)
    wait(500ms)
    expect_goat_in_view(tab, road.game)
  }
}
