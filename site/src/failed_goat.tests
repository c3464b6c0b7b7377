// Tests of what's drawn when the goat fails: the goat, the red cells and tags, and the diamonds.
import test_tabs { BoundingBox, BrowserTab, css, wait }
import ./canvas_helpers {
  camera_of, cells_with, coat_above, coat_in, color_at, diamond_inside, spot,
}
import ./page_helpers {
  choose_crossing, fail_at_the_cliffs, load, lob_at, open_game, send_and_skip, set_aim, text_of,
}
import ./rules/aim { Aim }
import ./rules/fixtures {
  after_the_goat, built, giants_stair, the_shallows, the_trench, throws_to_the_cliffs, trek_of,
  white_cliffs,
}
import ./rules/game { Game }
import ./rules/gap { revealed }
import ./rules/grid { Point, center, place_at }
import ./rules/road { Road }
import ./scene/goat { stuck_at, stuck_patch }
import ./scene/looks { Look }
import ./scene/trail { lay_out_tags }

with test_tabs

// It's looked for from just above its cell to well below.
fn expect_goat_in_view(tab: BrowserTab, game: Game) {
  place = stuck_at(game) else panic("the goat has failed")
  foot = camera_of(tab).project(center(place), F64(game.seabed.cells[place].height()))
  coat = coat_in(tab, Point { x: foot.x - 12.0, y: max(0.0, foot.y - 30.0) }, 28, 88)
  expect coat.size >= 25
  heading = tab.bounding_boxes(css("hgroup, .goals li, .tools button"))
  for at in coat {
    // Its horns are above its coat.
    up_to_horns = BoundingBox { x: at.x, y: at.y - 5.0, width: 1.0, height: 6.0 }
    expect up_to_horns.y >= 0.0 and not heading.any(part => part.overlaps(up_to_horns))
  }
}

test "a goat that failed at the top of The Trench is clear of the goals" {
  set_time_limit(180s)
  road = built(the_trench, [
    (-51, 18, :large), (51, 18, :small), (7, 61, :small), (90, 7, :small), (-60, 20, :large),
    (26, 59, :small), (0, 65, :large), (38, 47, :small), (-60, 15, :large), (-60, 20, :medium),
    (-60, 15, :large),
  ])
  tab = open_game(width: 640, height: 360)
  load(tab, road)
  expect text_of(tab, "#report")
    == "The goat ran out of dry road. The gap is 9 cells. The lava has run out."
  expect text_of(tab, ".goals li") == "Get the goat across|11 throws, par 6|2/6 broad columns"
  expect_goat_in_view(tab, road.game)
}

test "in the smallest windows, a goat that failed high on the map is in plain view" {
  set_time_limit(240s)
  var road = each(
    built(the_trench, [(-52, 23, :large), (-60, 15, :large), (-60, 15, :large)]),
    built(giants_stair, [
      (-72, 14, :large), (-73, 18, :large), (-67, 22, :large), (-67, 22, :large), (-76, 25, :large),
      (-85, 26, :large), (-69, 10, :large),
    ]),
  )
  road.finish()
  tab = open_game(width: 400, height: 600)
  load(tab, road)
  for (width, height) in [(390, 800), (375, 553), (640, 360)] {
    tab.resize(width, height)
    wait(500ms)
    expect_goat_in_view(tab, road.game)
  }
}

// The game that the page should have at White Cliffs, with this many ticks after each throw.
fn expected_game(pause: Int = 72) -> Game {
  var game = Game(white_cliffs)
  for (direction, strength, size) in throws_to_the_cliffs {
    game.throw(Aim { direction, strength, size })
    for _ in 0..pause { _ = game.tick() }
  }

  after_the_goat(game)
}

fn expect_four_clear_tags(tab: BrowserTab, game: Game) {
  (camera, looks) = (camera_of(tab), game.seabed.cells.map(cell => Look(cell)))
  trek = trek_of(game)
  end = trek.path[trek.steps()]
  tags = lay_out_tags(camera, trek.steep_steps, looks, [stuck_patch(camera, end, looks[end])])
  expect tags.map(tag => tag.place).sorted()
    == [place_at(15, 5), place_at(16, 6), place_at(16, 7), place_at(17, 8)]
  for tag in tags {
    middle = tag.patch.middle()
    expect (middle - camera.project(center(tag.place), 7.0)).length() < 30.0
    across_tag = List.filled_by(13, x => color_at(tab, middle + Point { x: F64(x - 6) }))

    // A tag's ink and its paper are both at least this red.
    expect across_tag.all(color => color.r >= 163)
    expect across_tag.any(ink => ink.g > 170) and across_tag.any(paper => paper.g == 16)
  }
}

test "a road that stops at the cliffs earns nothing, and the steep steps turn red" {
  set_time_limit(180s)
  tab = open_game()
  tab.click("Crossings")
  tab.click("White Cliffs, 0 stars")
  for column in [7, 11, 14] { lob_at(tab, place_at(column, 8), :large) }
  tab.click("Send the goat")
  wait(1s)
  cliff_top = spot(tab, 16, 7, 7) + Point { x: 15.0 }
  expect color_at(tab, cliff_top).g > color_at(tab, cliff_top).r
  wait(12s)
  expect text_of(tab, "#report").contains("The red steps are too steep, as its limit is 2.")
  expect color_at(tab, cliff_top).r > color_at(tab, cliff_top).g + 30
  expect_four_clear_tags(tab, expected_game(pause: 0))
  expect text_of(tab, ".goals .lit") == ""
  tab.click("Crossings")
  expect tab.is_visible("White Cliffs, 0 stars")
}

test "on a phone, the label of the last throw doesn't hide a step that's too steep" {
  set_time_limit(180s)
  tab = open_game(width: 390, height: 800)
  choose_crossing(tab, "White Cliffs")
  for column in [7, 11, 14] { lob_at(tab, place_at(column, 8), :large) }
  tab.click("Send the goat")
  wait(13s)
  expect_four_clear_tags(tab, expected_game(pause: 0))
}

test "on a phone, the goat that failed can be seen, and every tag can be read" {
  set_time_limit(180s)
  tab = open_game(width: 390, height: 800)
  fail_at_the_cliffs(tab)
  for (width, height) in [(390, 800), (375, 553), (640, 360)] {
    tab.resize(width, height)
    wait(500ms)
    expect coat_above(tab, spot(tab, 16, 8, 3)).size >= 25
    expect_four_clear_tags(tab, expected_game())

    // The heading keeps to the sky.
    expect tab.bounding_box(css("header")).height <= camera_of(tab).horizon()
  }
}

test "the tags can be read through a forecast that lies on them" {
  set_time_limit(180s)
  tab = open_game(width: 375, height: 553)
  load(tab, built(white_cliffs, throws_to_the_cliffs))
  send_and_skip(tab)
  for (direction, strength) in [(4, 58), (8, 56)] {
    set_aim(tab, direction, strength, :large)
    wait(250ms)
    expect_four_clear_tags(tab, expected_game())
  }
}

test "a gap is counted and marked, through a reload too, until the next throw" {
  set_time_limit(240s)
  road = built(the_shallows, [(14, 26, :large), (3, 60, :large)])
  tab = open_game()
  load(tab, road)
  tab.click("Send the goat")
  wait(3s)
  for _ in 0..2 {
    expect text_of(tab, "#report")
      == "The goat ran out of dry road. The gap is 5 cells. Lob more lava to mend the road."
    marked = cells_with(tab, road.game, diamond_inside, Point {})
    expect marked.size == 5 and marked == revealed(after_the_goat(road.game)).sorted()
    tab.reload()
    wait(500ms)
  }

  tab.click("Lob")
  wait(250ms)
  expect cells_with(tab, road.game, diamond_inside, Point {}).is_empty()
}

test "in the smallest windows, a forecast that lies on the gap hides none of its diamonds" {
  set_time_limit(240s)
  tab = open_game()
  set_aim(tab, 4, 48, :large)
  send_and_skip(tab)
  for (width, height) in [(390, 800), (375, 553), (640, 360)] {
    tab.resize(width, height, pixel_ratio: 2.0)
    wait(250ms)
    expect cells_with(tab, Road(the_shallows).game, diamond_inside, Point {}).size == 12
  }
}
