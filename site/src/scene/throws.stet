// Where the volcano is aiming, and the blobs that are in the air.
import ../rules/aim { Aim, BlobSize, Strength }
import ../rules/game { Blob }
import ../rules/grid { Place, Point, center }
import ./brush { Brush, xy }
import ./camera { waterline }
import ./color { hex }
import ./label { Label }
import ./looks { Look }
import ./volcano

// Roughly how far most of a blob spreads in the sea, in cells.
table usual_spread(size: BlobSize) -> F64 {
  :small  => 0.8
  :medium => 1.45
  :large  => 2.2
}

// Where a blob comes down, which is on the sea if the cell is under it.
pub fn surface(brush: Brush, place: Place, height: F64) -> Point {
  brush.camera.project(center(place), max(waterline, height))
}

// A point on the way from the crater to `end`, where `share` is from 0 to 1.
fn along_arc(brush: Brush, end: Point, share: F64) -> Point {
  start = volcano.crater(brush)
  peak = brush.camera.scale * 1.5 + (end - start).length() * 0.11
  start + (end - start) * share - xy(0.0, 4.0 * peak * share * (1.0 - share))
}

pub fn draw_aim(brush: Brush, aim: Aim, has_forecast: Bool, looks: [Look], label: Label?) {
  landing = aim.landing()
  end = surface(brush, landing, looks[landing].height)
  draw_arc(brush, end, aim.strength)

  // A forecast's marks show the spread better than a ring does.
  if not has_forecast { brush.ring(end, usual_spread(aim.size), "#ffe2a8a0") }
  draw_target(brush, brush.camera.top_of(landing, looks[landing]), has_forecast)
  if label is some(fitted) { fitted.draw(brush) }
}

fn draw_arc(brush: Brush, end: Point, strength: Strength) {
  dots = 12 + strength / 4
  for dot in 0..dots {
    share = (F64(dot) + brush.seconds.floor_mod(1.0)) / F64(dots)
    brush.disc(along_arc(brush, end, share), 1.0 + brush.camera.scale * 0.03, "#ffe2a8d0")
  }
}

fn draw_target(brush: Brush, top: Point, has_forecast: Bool) {
  outline = brush.hexagon(top, size: 0.94)
  brush.fill(outline, "#ffb04a80")
  if not has_forecast { return brush.line(outline, "#fff1cf", 2.0, is_closed: true) }

  // An outline would be taken for one of the forecast's marks, so the target gets a cross.
  for arm in [xy(0.2, 0.2), xy(0.2, -0.2)].map(arm => brush.camera.offset(arm)) {
    brush.line([top - arm, top + arm], "#fff1cf", 2.0)
  }
}

pub fn draw_blob(brush: Brush, blob: Blob, height: F64, tick_share: F64) {
  end = surface(brush, blob.landing, height)
  share = (F64(blob.ticks_flown) + tick_share) / F64(blob.flight_ticks)
  radius = F64(blob.units).cbrt() * 0.1 * brush.camera.scale
  brush.oval(end, xy(radius, radius * brush.camera.slant) * (0.4 + share), "#0a102050")
  for back in reverse 1..9 {
    fade = 1.0 - F64(back) / 9.0
    at = along_arc(brush, end, max(0.0, share - F64(back) * 0.014))
    brush.disc(at, radius * fade, hex(0xff5a1a).css(opacity: fade * 0.7))
  }

  head = along_arc(brush, end, share)
  wobble = 0.12 * (brush.seconds * 18.0).sin()
  brush.glow(head, radius * 3.5, hex(0xff8a30), 0.6)
  brush.oval(head, xy(1.0 + wobble, 1.0 - wobble) * radius, "#ff8a1e", tilt: share * 4.0)
  brush.disc(head - xy(-0.12, 0.12) * radius, radius * 0.62, "#ffe06a")
}
