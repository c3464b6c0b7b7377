// What each part of the picture needs to draw itself, and the shapes that they share.
import browser
import math { tau }
import ../rules/grid { Point }
import ./camera { Camera }
import ./color { Color }
import ./patch { Patch }

// A cell's corners, measured from its center.
pub const corners = List.filled_by(6, at => Point.at_angle((F64(at) + 0.5) * tau / 6.0) * 0.5774)

pub data Brush { pen: CanvasRenderingContext2D, camera: Camera, seconds: F64 }

// A number from 0 to 1 that looks random, but is always the same for the same seed.
pub fn scatter(seed: Int) -> F64 { ((F64(seed) * 12.9898).sin() * 43758.5453).floor_mod(1.0) }

pub fn xy(x: F64, y: F64) -> Point { Point { x, y } }

pub fn Brush.hexagon(self, middle: Point, size: F64 = 1.0) -> List<Point> {
  corners.map(corner => middle + @camera.offset(corner * size))
}

fn Brush.trace(self, points: [Point]) {
  @pen.begin_path()
  for point in points { @pen.line_to(point.x, point.y) }
}

pub fn Brush.fill(self, points: [Point], color: Str) {
  @trace(points)
  @pen.fill_style = color
  @pen.fill()
}

pub fn Brush.line(self, points: [Point], color: Str, width: F64, is_closed: Bool = false) {
  @trace(points)
  if is_closed { @pen.close_path() }
  @pen.stroke_style = color
  @pen.line_width = width
  @pen.stroke()
}

// A solid whose top is `rim`, which runs clockwise. Its walls are `fall` pixels high, and are lit
// from the right.
pub fn Brush.prism(self, rim: [Point], fall: F64, walls: Color, top: Color) {
  down = xy(0.0, fall)
  for at, right in rim {
    left = rim[(at + 1) % rim.size]
    faces_viewer = right.x - left.x > 0.5
    if not faces_viewer { continue }
    light = 0.7 + 0.3 * (left.y - right.y) / (left - right).length()
    @fill([right, left, left + down, right + down], (walls * light).css())
  }

  @fill(rim, top.css())
}

fn tag_font(size: F64) -> Text { "600 {size}px system-ui, sans-serif" }

pub fn Brush.measure_tag(self, text: Str, size: F64) -> Point {
  @pen.font = tag_font(size)
  xy(@pen.measure_text(text).width + size, size * 1.6)
}

// A few words on a rounded tag.
pub fn Brush.tag(self, patch: Patch, text: Str, color: Str, size: F64) {
  @pen.font = tag_font(size)
  @pen.text_align = :center
  @pen.text_baseline = :middle
  (at, reach) = (patch.middle(), xy(F64(patch.width - patch.height) / 2.0, 0.0))
  @line([at - reach, at + reach], color, F64(patch.height))
  @pen.fill_style = "#fff8ec"
  @pen.fill_text(text, at.x, at.y + 1.0)
}

pub fn Brush.oval(self, middle: Point, radii: Point, color: Str, tilt: F64 = 0.0) {
  @pen.begin_path()
  @pen.ellipse(middle.x, middle.y, radii.x, radii.y, tilt, 0, tau)
  @pen.fill_style = color
  @pen.fill()
}

pub fn Brush.disc(self, middle: Point, radius: F64, color: Str) {
  @oval(middle, xy(radius, radius), color)
}

// A circle that lies flat, with its radius in cells.
pub fn Brush.ring(self, middle: Point, radius: F64, color: Str) {
  points =
    List.filled_by(48, at => middle + @camera.offset(Point.at_angle(F64(at) * tau / 48.0) * radius))
  @line(points, color, 1.5, is_closed: true)
}

// A disc that fades to nothing at its edge.
pub fn Brush.glow(self, middle: Point, radius: F64, color: Color, opacity: F64) {
  light = @pen.create_radial_gradient(middle.x, middle.y, 0, middle.x, middle.y, radius)
  light.add_color_stop(0, color.css(opacity: opacity))
  light.add_color_stop(0.45, color.css(opacity: opacity * 0.35))
  light.add_color_stop(1, color.css(opacity: 0.0))
  @pen.fill_style = light
  @pen.fill_rect(middle.x - radius, middle.y - radius, radius * 2.0, radius * 2.0)
}

// Fills a band across the canvas with colors that blend from its top to its bottom.
pub fn Brush.band(self, top: F64, bottom: F64, stops: [(F64, Str)]) {
  blend = @pen.create_linear_gradient(0, top, 0, bottom)
  for (share, color) in stops { blend.add_color_stop(share, color) }
  @pen.fill_style = blend
  @pen.fill_rect(0, top, @camera.size.x, bottom - top)
}

// Draws a figure in units of one cell, measured from its foot.
pub fn Brush.figure(self, foot: Point, draw: fn()) {
  @pen.save()
  @pen.translate(foot.x, foot.y)
  @pen.scale(@camera.scale, @camera.scale)
  draw()
  @pen.restore()
}
