// How the page puts the state of the game into words.
import ./rules/aim { Direction }
import ./rules/cell { Cell }
import ./rules/climb { climb_along, climb_of }
import ./rules/footing { step_limit }
import ./rules/forecast { Forecast }
import ./rules/game { Game }
import ./rules/goat { Trek }
import ./rules/stars { Star, broad_columns, earned }

// Left and right are the volcano's own, as it faces the next island.
pub fn direction(degrees: Direction) -> Text {
  if degrees == 0 { return "ahead" }
  if degrees < 0 { "{-degrees}° left" } else { "{degrees}° right" }
}

pub fn describe(cell: Cell) -> Text {
  height = cell.height()
  if cell.lava > 0 { return "molten" }
  if height == 0 { return "awash" }
  if height < 0 { return "{-height} deep" }
  if cell.rock > 0 { "{height} high, {cell.grain.name}" } else { "{height} high" }
}

pub fn goal(star: Star, game: Game) -> Text {
  match star {
    :crossing => "Get the goat across"
    :par => "{game.throws.with_noun("throw", "throws")}, par {game.level.par}"
    :masonry => "{broad_columns(game.seabed)}/{game.level.broad_goal} broad columns"
  }
}

pub fn report(game: Game, gap_size: Int) -> Text {
  // The climb that's reported is that of the path that the goat walked.
  claim if game.stage is :judged(trek) and trek.has_crossed {
    result.ends_with(", with a climb of {climb_of(game.seabed, trek.path)}!")
  }

  match game.stage {
    :building if game.throws < 2 => game.level.hint
    :building => "The goat sets out when the lava runs out. If the road looks ready, send it now."
    :cooling => "The goat is waiting for the rock to cool…"
    :walking(_, _) => "The goat is trying the crossing…"
    :judged(trek) if trek.has_crossed => {
      steps = trek.steps().with_noun("step", "steps")
      "The goat crossed in {steps}, with a climb of {climb_along(game.seabed, trek.path)}!"
    }
    :judged(trek) if game.reserve > 0 =>
      "{obstacle(trek, gap_size)} Lob more lava to mend the road."
    :judged(trek) => "{obstacle(trek, gap_size)} The lava has run out."
  }
}

fn obstacle(trek: Trek, gap_size: Int) -> Text {
  gap = if gap_size > 0 { " The gap is {gap_size.with_noun("cell", "cells")}." } else { "" }
  if trek.steep_steps.is_empty() { return "The goat ran out of dry road.{gap}" }
  "The goat found no way on. The red steps are too steep, as its limit is {step_limit}.{gap}"
}

pub fn foretell(foreseen: Forecast) -> Text {
  ending = foreseen.ending
  columns = goal(:masonry, ending)
  if ending.verdict() is some(trek) and trek.has_crossed {
    steps = trek.steps().with_noun("step", "steps")
    prize = earned(ending).size.with_noun("star", "stars")
    return "The goat would cross in {steps} for {prize}, with {columns}."
  }

  warning = if foreseen.is_dead_end() { "Last lava! " } else { "" }
  if foreseen.gap.is_empty() {
    return "{warning}The road would be dry but too steep, with {columns}."
  }

  "{warning}The gap would be {foreseen.gap.size.with_noun("cell", "cells")}, with {columns}."
}

expect [direction(-5), direction(0), direction(20)] == ["5° left", "ahead", "20° right"]
expect describe(Cell { ground: -5, rock: 2 }) == "3 deep"
expect describe(Cell { ground: -2, rock: 2 }) == "awash"
expect describe(Cell { ground: -2, rock: 5, grain: :broad }) == "3 high, broad"
