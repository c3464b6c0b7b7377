// Writes each cell's height on it, as on a sailor's chart.
import browser
import ../rules/cell { Cell }
import ../rules/grid { Place, cell_count, center }
import ./brush { Brush, xy }
import ./camera { Camera }
import ./looks { Look }
import ./patch { Patch }

fn letter_size(camera: Camera) -> F64 { max(10.0, camera.scale * 0.27).round() }

// The part of the canvas that all the heights are written in.
pub fn whole_patch(camera: Camera, looks: [Look]) -> Patch {
  var low = camera.middle, high = camera.middle
  for place in 0..cell_count {
    at = camera.project(center(place), looks[place].height)
    low = xy(min(low.x, at.x), min(low.y, at.y))
    high = xy(max(high.x, at.x), max(high.y, at.y))
  }

  Patch.around((low + high) / 2.0, high - low + xy(2.2, 1.4) * letter_size(camera))
}

// The volcano's own cells are left out, since neither lava nor the goat can get onto them.
pub fn draw(brush: Brush, cells: [Cell], looks: [Look]) {
  require cells.size == cell_count
  claim every place: Place { cells[place].is_volcano or write(place: place) called }
  claim before write(place: place, label: label) {
    cell = cells[place]
    not cell.is_volcano and label.to_int() == some(cell.ground + cell.rock + cell.lava)
  }

  pen = brush.pen
  pen.font = "600 {letter_size(brush.camera)}px system-ui, sans-serif"
  pen.text_align = :center
  pen.text_baseline = :middle
  pen.stroke_style = "#0c1a2e"
  pen.line_width = 3
  for place in 0..cell_count {
    cell = cells[place]
    if cell.is_volcano { continue }
    write(brush, place, "{cell.height()}", looks[place], is_dry: cell.is_dry())
  }
}

fn write(brush: Brush, place: Place, label: Str, look: Look, is_dry: Bool = false) {
  at = brush.camera.project(center(place), look.height)
  if is_dry { brush.pen.stroke_text(label, at.x, at.y) }
  brush.pen.fill_style = if is_dry { "#ffffff" } else { "#e4fbffa8" }
  brush.pen.fill_text(label, at.x, at.y)
}
