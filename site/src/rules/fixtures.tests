// Maps, crossings and roads for the tests.
import random
import ./aim { Aim, BlobSize }
import ./cell { Cell }
import ./game { Game }
import ./goat { Trek }
import ./grid { Place, cell_count, place_at, rows }
import ./level { Level }
import ./levels { levels }
import ./road { Road }

fn crossing(name: Str) -> Level {
  levels.first_where(level => level.name == name) else panic("no crossing has that name")
}

pub const the_shallows = crossing("The Shallows")
pub const white_cliffs = crossing("White Cliffs")
pub const the_trench = crossing("The Trench")
pub const serpents_back = crossing("Serpent's Back")
pub const drowned_crater = crossing("Drowned Crater")
pub const giants_stair = crossing("Giant's Stair")

pub const middle = place_at(11, 7)

pub fn flat(ground: Int) -> List<Cell> { List.filled(cell_count, Cell { ground }) }

pub fn rough(seed: u16, lowest: Int, highest: Int) -> List<Cell> {
  var rng = random.new(seed)
  List.filled_by(cell_count, _ => Cell { ground: lowest + rng.below(highest - lowest + 1) })
}

// Two low shores, with three columns of sea between them that are 2 deep.
pub fn strait(supply: Int) -> Level {
  chart = "aaaaaa222aaaaaaaaaaaaaa".repeat(rows)
  Level { name: "Strait", hint: "", chart, goal: place_at(10, 9), supply, par: 1, broad_goal: 1 }
}

// In every test, two numbers and a size are a direction, a strength and a size. A throw at a cell
// takes a Place.
pub type Throw = (Int, Int, BlobSize)

pub fn throw_at(place: Place, size: BlobSize) -> Throw {
  aim = Aim { size }.toward(place)
  (aim.direction, aim.strength, size)
}

// These make a road to the foot of White Cliffs. The goat stops at column 16 of row 8, which is 3
// high, below four steps that are too steep.
pub const throws_to_the_cliffs: List<Throw> = [(19, 16, :large), (11, 36, :large), (8, 51, :large)]

// A crossing after some throws, each of which has cooled.
pub fn built(level: Level, throws: [Throw]) -> Road {
  var road = Road(level)
  for (direction, strength, size) in throws {
    road.make(:throw(direction, strength, size))
    road.settle()
  }

  road
}

// Sends the goat, and waits for its verdict a tick at a time. Skip, a reload and the forecast are
// tested against this, so it mustn't call Road.settle or Road.finish, as they do.
pub fn after_the_goat(take game: Game) -> Game {
  game.call_goat()
  while game.verdict() is none { _ = game.tick() }
  game
}

pub fn trek_of(game: Game) -> Trek { game.verdict() else panic("the goat has tried") }
