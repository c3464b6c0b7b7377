// The aim's label, which is fitted into whatever room is left for it.
import ../rules/grid { Point }
import ./brush { Brush, xy }
import ./patch { Patch }

const one_line_size = 13.0
const stacked_size = 11.0

pub type Label { lines: List<Text>, letter_size: F64, patch: Patch }

// It's as near to `middle` as it can be, or none if there's no room. Where the phrases don't fit on
// one long line, they may on a short one each. The brush only measures them.
pub fn fit(brush: Brush, phrases: [Text], middle: Point, taken: [Patch]) -> Label? {
  on_one_line = fit_lines(brush, [phrases.join(" ")], one_line_size, middle, taken)
  if on_one_line is not none or phrases.size == 1 { return on_one_line }
  fit_lines(brush, phrases, stacked_size, middle, taken)
}

fn fit_lines(
  brush: Brush,
  lines: [Text],
  letter_size: F64,
  middle: Point,
  taken: [Patch],
) -> Label? {
  var size = Point {}
  for line in lines {
    needed = brush.measure_tag(line, letter_size)
    size = xy(max(size.x, needed.x), size.y + needed.y)
  }

  patch = try Patch.around(middle, size).moved_clear(brush.camera.canvas(), taken)
  Label { lines, letter_size, patch }
}

pub fn Label.draw(self, brush: Brush) {
  for at, line in @lines {
    height = @patch.height / @lines.size
    row = Patch { ..@patch, top: @patch.top + at * height, height }
    brush.tag(row, line, "#0c1a2ed0", @letter_size)
  }
}
