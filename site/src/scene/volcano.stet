// The volcano, which has a face.
import browser
import math { pi }
import ../rules/cell { Cell }
import ../rules/game { Game }
import ../rules/grid { Place, Point, center }
import ../rules/level
import ./brush { Brush, xy }
import ./camera { Camera }
import ./color { hex }
import ./looks { volcano_foot }

// How far the crater is above the foot, in cells.
const stature = 1.95

fn foot(camera: Camera) -> Point { camera.project(center(level.volcano), volcano_foot) }

pub fn crater(brush: Brush) -> Point { foot(brush.camera) - xy(0.0, stature * brush.camera.scale) }

// Whether the cone stands in front of a cell, at a point on the screen. Its slopes count as
// straight.
pub fn hides(camera: Camera, cells: [Cell], place: Place, point: Point) -> Bool {
  at = (point - foot(camera)) / camera.scale
  half_width = (0.54 + (at.y + stature) / 2.0).clamp(0.54, 1.5)
  is_on_cone = -stature - 0.2 <= at.y <= 0.55 and at.x.abs() <= half_width
  is_on_cone
    and camera.back_to_front().last_where(other => other == place or cells[other].is_volcano)
      != place
}

pub fn draw(brush: Brush, game: Game, tick_share: F64) {
  // It breathes, and wobbles for a few ticks after each throw.
  effort = game.blobs.last().map(blob => max(0.0, 1.0 - (F64(blob.ticks_flown) + tick_share) / 5.0))
    else 0.0
  squash = 0.012 * (brush.seconds * 1.8).sin() + 0.14 * effort * (effort * 11.0).sin()
  brush.figure(foot(brush.camera), () => {
    // On a flattened map it fades, to show the cells behind it.
    brush.pen.global_alpha = 0.3 + 0.7 * brush.camera.relief
    brush.pen.scale(1.0 + squash * 0.4, 1.0 - squash)
    draw_smoke(brush)
    draw_cone(brush.pen)
    draw_crater(brush)
    draw_face(brush, is_straining: effort > 0.2)
  })
}

fn draw_smoke(brush: Brush) {
  for puff in 0..9 {
    age = (brush.seconds * 0.14 + F64(puff) / 9.0).floor_mod(1.0)
    at = xy(age * age * 1.3 + 0.12 * (F64(puff) * 2.0).sin(), -stature - age * 1.6)
    brush.disc(at, 0.16 + age * 0.36, hex(0xcdb6c6).css(opacity: 0.3 * (1.0 - age)))
  }
}

fn draw_cone(pen: CanvasRenderingContext2D) {
  slopes = pen.create_linear_gradient(-1.4, 0, 1.4, -0.5)
  slopes.add_color_stop(0, "#3b2c3f")
  slopes.add_color_stop(0.55, "#6d4c55")
  slopes.add_color_stop(1, "#ad7463")
  pen.fill_style = slopes
  pen.begin_path()
  pen.move_to(-0.52, -stature)
  pen.quadratic_curve_to(-0.8, -0.7, -1.5, 0.05)
  pen.bezier_curve_to(-1.15, 0.72, 1.15, 0.72, 1.5, 0.05)
  pen.quadratic_curve_to(0.8, -0.7, 0.52, -stature)
  pen.fill()
}

fn draw_crater(brush: Brush) {
  middle = xy(0.0, -stature)
  brush.oval(middle, xy(0.54, 0.2), "#3a2532")
  for (x, length) in [(-0.3, 0.34), (-0.04, 0.26), (0.26, 0.46)] {
    brush.line([middle + xy(x, 0.08), middle + xy(x * 1.2, length)], "#ff7a24", 0.13)
  }

  brush.oval(middle, xy(0.45, 0.15), "#ff7a24")
  brush.oval(middle, xy(0.3, 0.08), "#ffd75e")
  brush.glow(middle, 1.2, hex(0xff8a30), 0.42 + 0.06 * (brush.seconds * 3.0).sin())
}

fn draw_face(brush: Brush, is_straining: Bool = false) {
  is_blinking = is_straining or brush.seconds.floor_mod(4.3) > 4.15
  for x in [-0.22, 0.38] {
    eye = xy(x, -0.82)
    brush.oval(xy(x * 1.75 - 0.06, -0.48), xy(0.16, 0.09), "#ff7d6a66")
    if is_blinking {
      brush.line([eye - xy(0.14, 0.0), eye + xy(0.14, 0.0)], "#241723", 0.05)
    } else {
      brush.oval(eye, xy(0.17, 0.2), "#fff6ea")
      brush.disc(eye + xy(0.06, 0.02), 0.095, "#241723")
    }
  }

  if is_straining {
    return brush.oval(xy(0.08, -0.38), xy(0.12, 0.15), "#241723")
  }

  smile =
    List.filled_by(9, at => xy(0.08, -0.56) + Point.at_angle(pi * (0.18 + 0.08 * F64(at))) * 0.22)
  brush.line(smile, "#241723", 0.055)
}
