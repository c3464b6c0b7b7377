// Decides how quickly each cell loses its heat.
import ./cell { Cell }
import ./grid { Place, neighbors }

// These are all in degrees for each tick.
const loss_from_dry_rock = 28
const loss_from_wet_rock = 45
const least_loss_from_lava = 10
const loss_to_air = 30
const loss_to_each_wet_face = 190

pub fn heat_loss(cells: [Cell], place: Place) -> Int {
  claim result > 0

  cell = cells[place]
  if cell.lava == 0 {
    return if cell.is_dry() { loss_from_dry_rock } else { loss_from_wet_rock }
  }

  // A deep pool has more heat to give through the same faces.
  least_loss_from_lava + (loss_to_air + loss_to_each_wet_face * wet_faces(cells, place)) / cell.lava
}

// How many of a cell's faces the sea touches. Lava next door shelters a side, so a flow hardens at
// its edge first, and that edge then dams what's behind it.
pub fn wet_faces(cells: [Cell], place: Place) -> Size {
  sides = neighbors(place).count(other => cells[other].lava == 0 and not cells[other].is_dry())
  if cells[place].is_dry() { sides } else { sides + 1 }
}
