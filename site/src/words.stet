// How the page puts the state of the game into words.
import ./rules/aim { Direction }
import ./rules/cell { Cell }

// Left and right are the volcano's own, as it faces the next island.
pub fn direction(degrees: Direction) -> Text {
  if degrees == 0 { return "ahead" }
  if degrees < 0 { "{-degrees}° left" } else { "{degrees}° right" }
}

pub fn describe(cell: Cell) -> Text {
  height = cell.height()
  if cell.lava > 0 { return "molten" }
  if height == 0 { return "awash" }
  if height < 0 { return "{-height} deep" }
  if cell.rock > 0 { "{height} high, {cell.grain.name}" } else { "{height} high" }
}

expect [direction(-5), direction(0), direction(20)] == ["5° left", "ahead", "20° right"]
expect describe(Cell { ground: -5, rock: 2 }) == "3 deep"
expect describe(Cell { ground: -2, rock: 2 }) == "awash"
expect describe(Cell { ground: -2, rock: 5, grain: :broad }) == "3 high, broad"
