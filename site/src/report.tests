import test_tabs { wait }
import ./playing { cells_with, gap_ink, load, open_game, text_of }
import ./rules/fixtures { built }
import ./rules/gap { revealed }
import ./rules/game { Game }
import ./rules/grid { Point }
import ./rules/levels { levels }

with test_tabs

fn after_the_goat(take game: Game) -> Game {
  game.call_goat()
  while game.verdict() is none { _ = game.tick() }
  game
}

test "a gap is counted and marked, through a reload too, until the next throw" {
  set_time_limit(240s)
  road = built(levels[0], [(14, 26, :large), (3, 60, :large)])
  tab = open_game()
  load(tab, road)
  tab.click("Send the goat")
  wait(3s)
  for _ in 0..2 {
    expect text_of(tab, "#report")
      == "The goat ran out of dry road. The gap is 5 cells. Lob more lava to mend the road."
    marked = cells_with(tab, road.game, gap_ink, Point {})
    expect marked.size == 5 and marked == revealed(after_the_goat(road.game)).sorted()
    tab.reload()
    wait(500ms)
  }

  tab.click("Lob")
  wait(250ms)
  expect cells_with(tab, road.game, gap_ink, Point {}).is_empty()
}

test "a report gives both the gap and the red steps" {
  set_time_limit(120s)
  road = built(levels[5], [(30, 16, :large)])
  trek = after_the_goat(road.game).verdict() else panic("the goat has tried")
  expect Set.of(trek.steep_steps.map(step => step.to)).size == 1
  tab = open_game()
  load(tab, road)
  tab.click("Send the goat")
  wait(3s)
  expect text_of(tab, "#report")
    == "The goat found no way on. The red steps are too steep, as its limit is 2. "
      + "The gap is 6 cells. Lob more lava to mend the road."
}
