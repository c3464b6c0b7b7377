// Writes each cell's height on it, as on a sailor's chart.
import browser
import ../rules/cell { Cell }
import ../rules/grid { Place, cell_count }
import ./brush { Brush, xy }
import ./camera { Camera }
import ./looks { Look }
import ./patch { Patch }

fn letter_size(camera: Camera) -> F64 { max(10.0, camera.scale * 0.27).round() }

// The part of the canvas that all the heights are written in.
pub fn whole_patch(camera: Camera, looks: [Look]) -> Patch {
  var low = camera.middle, high = camera.middle
  for place in 0..cell_count {
    at = camera.top_of(place, looks[place])
    low = xy(min(low.x, at.x), min(low.y, at.y))
    high = xy(max(high.x, at.x), max(high.y, at.y))
  }

  Patch.around((low + high) / 2.0, high - low + xy(2.2, 1.4) * letter_size(camera))
}

// The volcano's own cells are left out, since neither lava nor the goat can get onto them. In a
// small window a height covers its cell's mark, so it takes that mark's color from `inks`.
pub fn draw(brush: Brush, cells: [Cell], looks: [Look], inks: Map<Place, Text>) {
  require cells.size == cell_count
  claim every place: Place { cells[place].is_volcano or write(place: place) called }
  claim before write(place: place, label: label) {
    cell = cells[place]
    not cell.is_volcano and label.to_int() == some(cell.ground + cell.rock + cell.lava)
  }

  pen = brush.pen
  pen.font = "600 {letter_size(brush.camera)}px system-ui, sans-serif"
  pen.text_align = :center
  pen.text_baseline = :middle
  pen.stroke_style = "#0c1a2e"
  pen.line_width = max(3.0, brush.camera.scale * 0.13)
  for place in 0..cell_count {
    cell = cells[place]
    if cell.is_volcano { continue }
    ink: Str = inks.get(place) else if cell.is_dry() { "#ffffff" } else { "#b4dde8" }
    write(brush, place, "{cell.height()}", looks[place], ink)
  }
}

// Anything may be behind a height, so each has a dark edge of its own.
fn write(brush: Brush, place: Place, label: Str, look: Look, ink: Str) {
  at = brush.camera.top_of(place, look)
  brush.pen.stroke_text(label, at.x, at.y)
  brush.pen.fill_style = ink
  brush.pen.fill_text(label, at.x, at.y)
}
