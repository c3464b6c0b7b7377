// A crossing to build, and how its chart is read.
import ./cell { Cell, Units }
import ./grid { Place, place_at }

// Every crossing starts from the same island.
pub const volcano = place_at(2, 6)
pub const goat_home = place_at(3, 9)

// No lava runs back onto the volcano's own cells. A heap can outgrow any height, so the seabed goes
// by `is_volcano`, and this only has to keep them dry.
const volcano_height = 99

// A chart has a mark for each cell. A digit is the depth of the sea, a letter is the height of the
// land, from 1 for "a" upward, and "^" is the volcano.
pub data Level {
  name: Text,
  hint: Text,
  chart: Text,
  goal: Place,
  supply: Units,
  par: Int,         // The most throws that earn a star.
  broad_goal: Int,  // The fewest broad columns that earn one.
}

pub fn Level.cells(self) -> List<Cell> {
  claim result.sum(cell => cell.units()) == 0

  var cells = List<Cell>()
  for mark in @chart.bytes {
    match mark {
      '0'..='9' => cells.push(Cell { ground: -Int(mark - '0') })
      'a'..='z' => cells.push(Cell { ground: Int(mark - 'a') + 1 })
      '^' => cells.push(Cell { ground: volcano_height, is_volcano: true })
      ' ' | '\n' => continue
      else => panic("a chart has an unknown mark")
    }
  }

  cells
}
