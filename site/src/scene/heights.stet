// Writes each cell's height on it, as on a sailor's chart.
import browser
import ../rules/cell { Cell }
import ../rules/grid { Place, cell_count, center }
import ./brush { Brush }
import ./looks { Look }

// The volcano's own cells are left out, since neither lava nor the goat can get onto them.
pub fn draw(brush: Brush, cells: [Cell], looks: [Look]) {
  require cells.size == cell_count
  claim every place: Place { cells[place].is_volcano or write(place: place) called }
  claim before write(place: place, label: label) {
    cell = cells[place]
    not cell.is_volcano and label.to_int() == some(cell.ground + cell.rock + cell.lava)
  }

  pen = brush.pen
  pen.font = "600 {max(10.0, brush.camera.scale * 0.27).round()}px system-ui, sans-serif"
  pen.text_align = :center
  pen.text_baseline = :middle
  pen.stroke_style = "#0c1a2e"
  pen.line_width = 3
  for place in 0..cell_count {
    cell = cells[place]
    if cell.is_volcano { continue }
    write(brush, place, "{cell.height()}", looks[place], is_dry: cell.is_dry())
  }
}

fn write(brush: Brush, place: Place, label: Str, look: Look, is_dry: Bool = false) {
  at = brush.camera.project(center(place), look.height)
  if is_dry { brush.pen.stroke_text(label, at.x, at.y) }
  brush.pen.fill_style = if is_dry { "#ffffff" } else { "#e4fbffa8" }
  brush.pen.fill_text(label, at.x, at.y)
}
