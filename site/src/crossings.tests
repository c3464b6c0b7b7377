import test_tabs { BrowserTab, becomes_true, css, wait }
import ./canvas_helpers { camera_of, coat_above, color_at, spot }
import ./page_helpers { bridge_the_shallows, choose_crossing, fail_at_the_cliffs, load, lob_at, lob_by_aim, open_game, send_and_skip, set_aim, text_of }
import ./rules/aim { Aim }
import ./rules/fixtures { after_the_goat, built, throws_to_the_cliffs, trek_of, white_cliffs }
import ./rules/game { Game }
import ./rules/grid { Point, center, place_at }
import ./scene/goat { stuck_patch }
import ./scene/looks { Look }
import ./scene/trail { lay_out_tags }

with test_tabs

test "a win earns stars that outlast a reload, and leads to the next crossing" {
  set_time_limit(180s)
  tab = open_game()
  bridge_the_shallows(tab)
  tab.click("Send the goat")
  wait(14s)
  expect text_of(tab, ".goals .lit") == "Get the goat across|4 throws, par 5|6/6 broad columns"
  tab.click("Next crossing")
  expect text_of(tab, "#level, #reserve") == "Stepping Stones|300 of 300"
    and tab.is_disabled("Undo")
  tab.reload()
  expect text_of(tab, "#level") == "Stepping Stones"
  tab.click("Crossings")
  expect tab.is_visible("The Shallows, 3 stars") and tab.is_visible("Stepping Stones, 0 stars")
}

test "a worse try takes no star away, even one that another tab has saved unnoticed" {
  set_time_limit(180s)
  tab = open_game()
  for _ in 0..2 { lob_at(tab, place_at(10, 0), :small) }
  bridge_the_shallows(tab)
  saved = `{"stars":{"The Shallows":["crossing","par"],"The Trench":["crossing"]}}`
  tab.store(:local, "causeway", saved, is_heard: false)
  tab.click("Send the goat")
  wait(14s)
  expect text_of(tab, ".goals .lit") == "Get the goat across|6/6 broad columns"
  tab.reload()
  tab.click("Crossings")
  expect tab.is_visible("The Shallows, 3 stars") and tab.is_visible("The Trench, 1 star")
  expect tab.count(css("dialog .lit")) == 4
}

test "a road that stops at the cliffs earns nothing, and the steep steps turn red" {
  set_time_limit(180s)
  tab = open_game()
  tab.click("Crossings")
  tab.click("White Cliffs, 0 stars")
  for column in [7, 11, 14] { lob_at(tab, place_at(column, 8), :large) }
  tab.click("Send the goat")
  wait(1s)
  cliff_top = spot(tab, 16, 7, 7) + Point { x: 15.0 }
  expect color_at(tab, cliff_top).g > color_at(tab, cliff_top).r
  wait(12s)
  expect text_of(tab, "#report").contains("The red steps are too steep, as its limit is 2.")
  expect color_at(tab, cliff_top).r > color_at(tab, cliff_top).g + 30
  expect_four_clear_tags(tab, expected_game(pause: 0))
  expect text_of(tab, ".goals .lit") == ""
  tab.click("Crossings")
  expect tab.is_visible("White Cliffs, 0 stars")
}

test "choosing the open crossing keeps its game, and another leaves the blobs behind" {
  tab = open_game()
  lob_at(tab, place_at(12, 8), :large)
  tab.click("Crossings")
  tab.click("The Shallows, 0 stars")
  expect text_of(tab, "#reserve") == "200 of 270"
  tab.click("Crossings")
  tab.click("The Trench, 0 stars")
  wait(2s)
  expect text_of(tab, "#target, #reserve") == "Target: 9 deep|420 of 420"
}

test "a save that makes no sense opens the first crossing" {
  tab = open_game()
  tab.store(:local, "causeway", each("nonsense", `{"level":"Atlantis"}`))
  tab.reload()
  expect text_of(tab, "#level") == "The Shallows"
}

test "a road that's half built is still there after a look at another crossing" {
  set_time_limit(120s)
  tab = open_game()
  lob_at(tab, place_at(12, 8), :small)
  wait(4s)
  choose_crossing(tab, "The Trench")
  choose_crossing(tab, "The Shallows")
  expect text_of(tab, "#target, #reserve") == "Target: 2 high, slender|260 of 270"
}

// The game that the page should have at White Cliffs, with this many ticks after each throw.
fn expected_game(pause: Int = 72) -> Game {
  var game = Game(white_cliffs)
  for (direction, strength, size) in throws_to_the_cliffs {
    game.throw(Aim { direction, strength, size })
    for _ in 0..pause { _ = game.tick() }
  }

  after_the_goat(game)
}

fn expect_four_clear_tags(tab: BrowserTab, game: Game) {
  (camera, looks) = (camera_of(tab), game.seabed.cells.map(cell => Look(cell)))
  trek = trek_of(game)
  end = trek.path[trek.steps()]
  tags = lay_out_tags(camera, trek.steep_steps, looks, [stuck_patch(camera, end, looks[end])])
  expect tags.map(tag => tag.place).sorted()
    == [place_at(15, 5), place_at(16, 6), place_at(16, 7), place_at(17, 8)]
  for tag in tags {
    middle = tag.patch.middle()
    expect (middle - camera.project(center(tag.place), 7.0)).length() < 30.0
    across_tag = List.filled_by(13, x => color_at(tab, middle + Point { x: F64(x - 6) }))

    // A tag's ink and its paper are both at least this red.
    expect across_tag.all(color => color.r >= 163)
    expect across_tag.any(ink => ink.g > 170) and across_tag.any(paper => paper.g == 16)
  }
}

test "on a phone, the label of the last throw doesn't hide a step that's too steep" {
  set_time_limit(180s)
  tab = open_game(width: 390, height: 800)
  choose_crossing(tab, "White Cliffs")
  for column in [7, 11, 14] { lob_at(tab, place_at(column, 8), :large) }
  tab.click("Send the goat")
  wait(13s)
  expect_four_clear_tags(tab, expected_game(pause: 0))
}

test "on a phone, the goat that failed can be seen, and every tag can be read" {
  set_time_limit(180s)
  tab = open_game(width: 390, height: 800)
  fail_at_the_cliffs(tab)
  for (width, height) in [(390, 800), (375, 553), (640, 360)] {
    tab.resize(width, height)
    wait(500ms)
    expect coat_above(tab, spot(tab, 16, 8, 3)).size >= 25
    expect_four_clear_tags(tab, expected_game())

    // The heading keeps to the sky.
    expect tab.bounding_box(css("header")).height <= camera_of(tab).horizon()
  }
}

test "the tags can be read through a forecast that lies on them" {
  set_time_limit(180s)
  tab = open_game(width: 375, height: 553)
  load(tab, built(white_cliffs, throws_to_the_cliffs))
  send_and_skip(tab)
  for (direction, strength) in [(4, 58), (8, 56)] {
    set_aim(tab, direction, strength, :large)
    wait(250ms)
    expect_four_clear_tags(tab, expected_game())
  }
}

test "the road in README.md earns three stars, and Undo puts out the goals but keeps the stars" {
  set_time_limit(180s)
  tab = open_game(width: 1280, height: 800)
  for (direction, strength) in [(4, 48), (12, 31), (23, 12)] {
    lob_by_aim(tab, direction, strength, :large)
    tab.click("Skip")
  }

  lob_by_aim(tab, 0, 59, :large)
  skips_the_walk_only = each(false, true)
  if skips_the_walk_only {
    expect becomes_true(10s, () => text_of(tab, "#report") == "The goat is trying the crossing…")
  }

  tab.click("Skip")
  expect text_of(tab, "#report") == "The goat crossed in 17 steps, with a climb of 1!"
  expect tab.count(css(".goals .lit")) == 3
  tab.click("Undo")
  expect text_of(tab, "#reserve") == "60 of 270" and tab.count(css(".goals .lit")) == 0
  tab.click("Crossings")
  expect tab.is_visible("The Shallows, 3 stars")
}

test "the size, the aim and the ruler outlast a change of crossing, but not a reload" {
  set_time_limit(120s)
  tab = open_game(width: 1280, height: 800)
  shown = "#level, .sizes [aria-pressed=true] small, #direction, #strength"
  set_aim(tab, 4, 48, :large)
  tab.click("Show heights")
  choose_crossing(tab, "The Trench")
  expect text_of(tab, shown) == "The Trench|70 units|4° right|48%"
  expect tab.attribute("Show heights", "aria-pressed") == "true"
  tab.reload()
  expect text_of(tab, shown) == "The Trench|30 units|20° right|16%"
  expect tab.attribute("Show heights", "aria-pressed") == "false"
}

test "a win on the last crossing leads to the list, where only that one has stars" {
  set_time_limit(180s)
  tab = open_game(width: 1280, height: 800)
  choose_crossing(tab, "Giant's Stair")
  for (direction, strength) in [(3, 83), (7, 93), (22, 25), (8, 51), (7, 65), (30, 16), (-2, 93)] {
    lob_by_aim(tab, direction, strength, :large)
    tab.click("Skip")
  }

  tab.click("Send the goat")
  tab.click("Skip")
  expect text_of(tab, "#report") == "The goat crossed in 22 steps, with a climb of 15!"
  tab.click("See all your stars")
  expect tab.is_visible("Giant's Stair, 3 stars") and tab.count(css("dialog .lit")) == 3
}
