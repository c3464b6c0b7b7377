// Where the volcano is aiming, and the blobs that are in the air.
import ../rules/aim { Aim, BlobSize }
import ../rules/cell { Cell }
import ../rules/forecast { Forecast }
import ../rules/game { Blob }
import ../rules/grid { Place, Point, center }
import ../words
import ./brush { Brush, xy }
import ./camera { waterline }
import ./color { hex }
import ./looks { Look }
import ./patch { Patch }
import ./volcano

const label_size = 13.0
const small_label_size = 11.0

// Roughly how far most of a blob spreads in the sea, in cells.
table usual_spread(size: BlobSize) -> F64 {
  :small  => 0.8
  :medium => 1.45
  :large  => 2.2
}

fn surface(brush: Brush, place: Place, height: F64) -> Point {
  brush.camera.project(center(place), max(waterline, height))
}

// A point on the way from the crater to `end`, where `share` is from 0 to 1.
fn along_arc(brush: Brush, end: Point, share: F64) -> Point {
  start = volcano.crater(brush)
  peak = brush.camera.scale * 1.5 + (end - start).length() * 0.11
  start + (end - start) * share - xy(0.0, 4.0 * peak * share * (1.0 - share))
}

// The aim's label keeps clear of what's taken, and is left out if there's no room for it.
pub fn draw_aim(
  brush: Brush,
  aim: Aim,
  foreseen: Forecast?,
  cells: [Cell],
  looks: [Look],
  taken: [Patch],
) {
  landing = aim.landing()
  height = looks[landing].height
  end = surface(brush, landing, height)
  dots = 12 + aim.strength / 4
  for dot in 0..dots {
    share = (F64(dot) + brush.seconds.floor_mod(1.0)) / F64(dots)
    brush.disc(along_arc(brush, end, share), 1.0 + brush.camera.scale * 0.03, "#ffe2a8d0")
  }

  if foreseen is none { brush.ring(end, usual_spread(aim.size), "#ffe2a8a0") }
  top = brush.camera.project(center(landing), height)
  target = brush.hexagon(top, size: 0.94)
  brush.fill(target, "#ffb04a80")
  if foreseen is none {
    brush.line(target, "#fff1cf", 2.0, is_closed: true)
  } else {
    // An outline would be taken for one of the forecast's marks, so the target gets a cross.
    for arm in [xy(0.2, 0.2), xy(0.2, -0.2)].map(arm => brush.camera.offset(arm)) {
      brush.line([top - arm, top + arm], "#fff1cf", 2.0)
    }
  }

  // On a tall canvas the road runs downward, so the label goes above, clear of what lies ahead.
  gap = brush.camera.scale * 0.9 + 12.0
  text = words.describe(cells[landing])
  middle = end + xy(0.0, if brush.camera.is_tall { -gap } else { gap })
  var lines: List<Text> = [text]
  if foreseen is some(Forecast { ending, .. }) {
    lines.push("→ {words.describe(ending.seabed.cells[landing])}")
  }

  // Where one long line doesn't fit, two short ones may.
  if not draw_label(brush, [lines.join(" ")], label_size, middle, taken) and lines.size > 1 {
    _ = draw_label(brush, lines, small_label_size, middle, taken)
  }
}

// Returns false if there's no room for it.
fn draw_label(
  brush: Brush,
  lines: [Text],
  letter_size: F64,
  middle: Point,
  taken: [Patch],
) -> Bool {
  var size = Point {}
  for line in lines {
    needed = brush.measure_tag(line, letter_size)
    size = xy(max(size.x, needed.x), size.y + needed.y)
  }

  patch = Patch.around(middle, size).moved_clear(brush.camera.canvas(), taken) else return false
  for at, line in lines {
    height = patch.height / lines.size
    brush.tag(
      Patch { ..patch, top: patch.top + at * height, height },
      line,
      "#0c1a2ed0",
      letter_size,
    )
  }

  true
}

pub fn draw_blob(brush: Brush, blob: Blob, height: F64, tick_share: F64) {
  end = surface(brush, blob.landing, height)
  share = (F64(blob.ticks_flown) + tick_share) / F64(blob.flight_ticks)
  radius = F64(blob.units).cbrt() * 0.1 * brush.camera.scale
  brush.oval(end, xy(radius, radius * brush.camera.slant) * (0.4 + share), "#0a102050")
  for back in reverse 1..9 {
    fade = 1.0 - F64(back) / 9.0
    at = along_arc(brush, end, max(0.0, share - F64(back) * 0.014))
    brush.disc(at, radius * fade, hex(0xff5a1a).css(opacity: fade * 0.7))
  }

  head = along_arc(brush, end, share)
  wobble = 0.12 * (brush.seconds * 18.0).sin()
  brush.glow(head, radius * 3.5, hex(0xff8a30), 0.6)
  brush.oval(head, xy(1.0 + wobble, 1.0 - wobble) * radius, "#ff8a1e", tilt: share * 4.0)
  brush.disc(head - xy(-0.12, 0.12) * radius, radius * 0.62, "#ffe06a")
}
