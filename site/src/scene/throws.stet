// Where the volcano is aiming, and the blobs that are in the air.
import ../rules/aim { Aim, BlobSize }
import ../rules/cell { Cell }
import ../rules/game { Blob }
import ../rules/grid { Place, Point, center }
import ../words
import ./brush { Brush, xy }
import ./camera { waterline }
import ./color { hex }
import ./looks { Look }
import ./patch { Patch }
import ./volcano

const label_size = 13.0

// Roughly how far most of a blob spreads in the sea, in cells.
table usual_spread(size: BlobSize) -> F64 {
  :small  => 0.8
  :medium => 1.45
  :large  => 2.2
}

fn surface(brush: Brush, place: Place, height: F64) -> Point {
  brush.camera.project(center(place), max(waterline, height))
}

// A point on the way from the crater to `end`, where `share` is from 0 to 1.
fn along_arc(brush: Brush, end: Point, share: F64) -> Point {
  start = volcano.crater(brush)
  peak = brush.camera.scale * 1.5 + (end - start).length() * 0.11
  start + (end - start) * share - xy(0.0, 4.0 * peak * share * (1.0 - share))
}

// The aim's label keeps clear of what's taken, and is left out if there's no room for it.
pub fn draw_aim(brush: Brush, aim: Aim, cells: [Cell], looks: [Look], taken: [Patch]) {
  landing = aim.landing()
  height = looks[landing].height
  end = surface(brush, landing, height)
  dots = 12 + aim.strength / 4
  for dot in 0..dots {
    share = (F64(dot) + brush.seconds.floor_mod(1.0)) / F64(dots)
    brush.disc(along_arc(brush, end, share), 1.0 + brush.camera.scale * 0.03, "#ffe2a8d0")
  }

  spread = usual_spread(aim.size)
  brush.ring(end, spread, "#ffe2a8a0")
  target = brush.hexagon(brush.camera.project(center(landing), height), size: 0.94)
  brush.fill(target, "#ffb04a80")
  brush.line(target, "#fff1cf", 2.0, is_closed: true)

  // On a tall canvas the road runs downward, so the label goes above, clear of what lies ahead.
  gap = brush.camera.scale * 0.9 + 12.0
  text = words.describe(cells[landing])
  middle = end + xy(0.0, if brush.camera.is_tall { -gap } else { gap })
  wanted = Patch.around(middle, brush.measure_tag(text, label_size))
  patch = wanted.moved_clear(brush.camera.canvas(), taken) else return
  brush.tag(patch, text, "#0c1a2ed0", label_size)
}

pub fn draw_blob(brush: Brush, blob: Blob, height: F64, tick_share: F64) {
  end = surface(brush, blob.landing, height)
  share = (F64(blob.ticks_flown) + tick_share) / F64(blob.flight_ticks)
  radius = F64(blob.units).cbrt() * 0.1 * brush.camera.scale
  brush.oval(end, xy(radius, radius * brush.camera.slant) * (0.4 + share), "#0a102050")
  for back in reverse 1..9 {
    fade = 1.0 - F64(back) / 9.0
    at = along_arc(brush, end, max(0.0, share - F64(back) * 0.014))
    brush.disc(at, radius * fade, hex(0xff5a1a).css(opacity: fade * 0.7))
  }

  head = along_arc(brush, end, share)
  wobble = 0.12 * (brush.seconds * 18.0).sin()
  brush.glow(head, radius * 3.5, hex(0xff8a30), 0.6)
  brush.oval(head, xy(1.0 + wobble, 1.0 - wobble) * radius, "#ff8a1e", tilt: share * 4.0)
  brush.disc(head - xy(-0.12, 0.12) * radius, radius * 0.62, "#ffe06a")
}
