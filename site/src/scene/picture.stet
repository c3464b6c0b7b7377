// Paints one frame, from the back to the front.
import ../rules/game { Game }
import ../rules/level
import ./brush { Brush }
import ./land
import ./sea
import ./sky
import ./volcano

pub fn draw(brush: Brush, game: Game) {
  order = brush.camera.back_to_front()
  cells = game.seabed.cells
  sky.draw(brush)
  sea.draw_depths(brush)
  for place in order { sea.draw_bed(brush, place, F64(cells[place].height())) }
  sea.draw_surface(brush)
  for place in order {
    if cells[place].is_dry() { sea.draw_foam(brush, place) }
  }

  volcano_front = order.last_where(place => cells[place].is_volcano)
  for place in order {
    cell = cells[place]
    if cell.is_dry() {
      land.draw_ground(brush, place, if cell.is_volcano { 2 } else { cell.ground })
    }

    if place == volcano_front { volcano.draw(brush) }
  }
}
