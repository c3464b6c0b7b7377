// Writes each cell's height on it, as on a sailor's chart.
import browser
import ../rules/cell { Cell }
import ../rules/grid { cell_count, center }
import ../rules/level { volcano }
import ./brush { Brush }
import ./looks { Look }

pub fn draw(brush: Brush, cells: [Cell], looks: [Look]) {
  pen = brush.pen
  pen.font = "600 {max(10.0, brush.camera.scale * 0.27).round()}px system-ui, sans-serif"
  pen.text_align = :center
  pen.text_baseline = :middle
  pen.stroke_style = "#0c1a2e"
  pen.line_width = 3
  for place in 0..cell_count {
    cell = cells[place]
    is_by_volcano = center(place).x < center(volcano).x + 1.5
    if is_by_volcano { continue }
    at = brush.camera.project(center(place), looks[place].height)
    label = "{cell.height()}"
    if cell.is_dry() { pen.stroke_text(label, at.x, at.y) }
    pen.fill_style = if cell.is_dry() { "#ffffff" } else { "#e4fbffa8" }
    pen.fill_text(label, at.x, at.y)
  }
}
