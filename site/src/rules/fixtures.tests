// Maps for the tests of the rules.
import random
import ./aim { BlobSize }
import ./cell { Cell }
import ./grid { cell_count, place_at, rows }
import ./level { Level }
import ./road { Road }

pub const middle = place_at(11, 7)

pub fn flat(ground: Int) -> List<Cell> { List.filled(cell_count, Cell { ground }) }

pub fn rough(seed: u16, lowest: Int, highest: Int) -> List<Cell> {
  var rng = random.new(seed)
  List.filled_by(cell_count, _ => Cell { ground: lowest + rng.below(highest - lowest + 1) })
}

// Two low shores, with three columns of sea between them that are 2 deep.
pub fn strait(supply: Int) -> Level {
  chart = "aaaaaa222aaaaaaaaaaaaaa".repeat(rows)
  Level { name: "Strait", hint: "", chart, goal: place_at(10, 9), supply, par: 1, broad_goal: 1 }
}

// A crossing after some throws, each of which has cooled.
pub fn built(level: Level, throws: [(Int, Int, BlobSize)]) -> Road {
  var road = Road(level)
  for (direction, strength, size) in throws {
    road.make(:throw(direction, strength, size))
    road.settle()
  }

  road
}
