// Maps, crossings and roads for the tests.
import random
import ./aim { BlobSize }
import ./cell { Cell }
import ./grid { cell_count, place_at, rows }
import ./level { Level }
import ./levels { levels }
import ./road { Road }

fn crossing(name: Str) -> Level {
  levels.first_where(level => level.name == name) else panic("no crossing has that name")
}

pub const the_shallows = crossing("The Shallows")
pub const white_cliffs = crossing("White Cliffs")
pub const the_trench = crossing("The Trench")
pub const serpents_back = crossing("Serpent's Back")
pub const drowned_crater = crossing("Drowned Crater")
pub const giants_stair = crossing("Giant's Stair")

pub const middle = place_at(11, 7)

pub fn flat(ground: Int) -> List<Cell> { List.filled(cell_count, Cell { ground }) }

pub fn rough(seed: u16, lowest: Int, highest: Int) -> List<Cell> {
  var rng = random.new(seed)
  List.filled_by(cell_count, _ => Cell { ground: lowest + rng.below(highest - lowest + 1) })
}

// Two low shores, with three columns of sea between them that are 2 deep.
pub fn strait(supply: Int) -> Level {
  chart = "aaaaaa222aaaaaaaaaaaaaa".repeat(rows)
  Level { name: "Strait", hint: "", chart, goal: place_at(10, 9), supply, par: 1, broad_goal: 1 }
}

// A crossing after some throws, each of which has cooled.
pub fn built(level: Level, throws: [(Int, Int, BlobSize)]) -> Road {
  var road = Road(level)
  for (direction, strength, size) in throws {
    road.make(:throw(direction, strength, size))
    road.settle()
  }

  road
}
