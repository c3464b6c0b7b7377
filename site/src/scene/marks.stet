// Marks that lie flat on the cells, in front of the map, so that no cliff hides one.
import math { pi }
import ../rules/cell { Cell }
import ../rules/forecast { Fate, Gain }
import ../rules/grid { Place, Point }
import ./brush { Brush, xy }
import ./camera { Camera }
import ./looks { Look }
import ./patch { Patch }

// This sets a pale mark off from sand, shallows and lava.
const shade = "#0c1a2eb0"

const diamond_outline = "#ffee33"

// This is dark, so that a height can be read on it.
const diamond_inside = "#1a1033"

// From a diamond's middle to each of its corners, in cells.
const diamond_reach = 0.3

table ink_of(fate: Fate) -> Str {
  :wet   => "#8ff3ff"
  :dry   => "#ffffff"
  :broad => "#c4ff70"
}

// The color of each marked cell's foremost mark.
pub fn inks(gains: [Gain], gap: [Place]) -> Map<Place, Text> {
  var found = Map<Place, Text>()
  for gain in gains { found[gain.place] = ink_of(gain.fate) }
  for place in gap { found[place] = diamond_outline }
  found
}

// The room that any mark on this cell takes up.
pub fn patch_of(camera: Camera, place: Place, looks: [Look]) -> Patch {
  Patch.around(camera.top_of(place, looks[place]), xy(1.0, camera.slant) * camera.scale)
}

fn diamond(camera: Camera, place: Place, looks: [Look]) -> List<Point> {
  top = camera.top_of(place, looks[place])
  List.filled_by(4, at => top + camera.offset(Point.at_angle(pi * F64(at) / 2.0) * diamond_reach))
}

fn outline_width(camera: Camera) -> F64 { max(1.3, camera.scale * 0.05) }

// The cell whose diamond, with its outline, is at a point on the screen. Where diamonds overlap,
// it's the one with the nearest middle.
pub fn diamond_under(camera: Camera, pointer: Point, gap: [Place], cells: [Cell]) -> Place? {
  nearest = gap
    .map(place => (place, pointer - camera.top_of(place, Look(cells[place]))))
    .filter(((_, from_middle)) => is_on_diamond(camera, from_middle))
    .min_by(((_, from_middle)) => from_middle.length())
  nearest.map(((place, _)) => place)
}

fn is_on_diamond(camera: Camera, from_middle: Point) -> Bool {
  (across, down) = (from_middle.x.abs(), from_middle.y.abs())
  past_side =
    (down + (across - diamond_reach * camera.scale) * camera.slant) / camera.slant.hypot(1.0)
  past_side <= outline_width(camera) / 2.0
}

pub fn draw_gap(brush: Brush, gap: [Place], looks: [Look]) {
  for place in gap {
    brush.fill(diamond(brush.camera, place, looks), diamond_inside)
  }

  outline_gap(brush, gap, looks)
}

pub fn outline_gap(brush: Brush, gap: [Place], looks: [Look]) {
  width = outline_width(brush.camera)
  for place in gap {
    brush.line(diamond(brush.camera, place, looks), diamond_outline, width, is_closed: true)
  }
}

// These are only outlines, so that none can be taken for rock or lava.
pub fn draw_gains(brush: Brush, gains: [Gain], looks: [Look]) {
  claim every gain in gains { draw_gain(gain: gain) called }

  for gain in gains {
    draw_gain(brush, gain, brush.camera.top_of(gain.place, looks[gain.place]))
  }
}

// Each keeps to its cell's rim, and leaves the middle for a diamond or a height.
fn draw_gain(brush: Brush, gain: Gain, top: Point) {
  ink = ink_of(gain.fate)
  match gain.fate {
    :wet => stroke(brush, ripple(brush.camera, top), ink)
    :dry => stroke(brush, brush.hexagon(top, size: 0.8), ink, is_closed: true)
    :broad => for size in [0.88, 0.58] {
      stroke(brush, brush.hexagon(top, size: size), ink, is_closed: true)
    }
  }
}

// The lower part of a circle, whichever way the map is turned.
fn ripple(camera: Camera, middle: Point) -> List<Point> {
  List.filled_by(9, at => {
    along = Point.at_angle(pi * F64(at) / 8.0) * (0.38 * camera.scale)
    middle + xy(along.x, along.y * camera.slant)
  })
}

fn stroke(brush: Brush, points: [Point], color: Str, is_closed: Bool = false) {
  width = max(1.2, brush.camera.scale * 0.06)
  brush.line(points, shade, width + 1.6, is_closed: is_closed)
  brush.line(points, color, width, is_closed: is_closed)
}
