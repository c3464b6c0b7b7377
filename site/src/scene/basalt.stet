// Lava above the sea, and the columns that it cracks into.
import ../rules/cell { Cell, Grain }
import ../rules/grid { Place, Point, center }
import ./brush { Brush, corners, scatter, xy }
import ./camera { waterline }
import ./color { Color, hex }
import ./looks { Look }

fn edge_middle(at: Int) -> Point { (corners[at % 6] + corners[(at + 1) % 6]) / 2.0 }

fn middle_of(outline: [Point]) -> Point {
  var total = Point {}
  for point in outline { total += point }
  total / F64(outline.size)
}

// Pulls an outline in, to leave a crack around it.
fn shrunk(outline: [Point], share: F64) -> List<Point> {
  middle = middle_of(outline)
  outline.map(point => middle + (point - middle) * share)
}

// The outlines of the columns in one cell.
const broad_columns: List<List<Point>> = [shrunk(corners, 0.95)]
const medium_columns = List.filled_by(3, third => third_of_cell(third * 2))
const slender_columns = List.filled_by(7, seventh_of_cell)

fn third_of_cell(at: Int) -> List<Point> {
  shrunk(
    [Point {}, edge_middle(at), corners[at + 1], corners[(at + 2) % 6], edge_middle(at + 2)],
    0.91,
  )
}

// There's a column at each corner, and the last is in the middle.
fn seventh_of_cell(at: Int) -> List<Point> {
  inner = 0.44
  if at == 6 {
    return shrunk(List.filled_by(6, side => edge_middle(side) * inner), 0.87)
  }

  (first, second) = (edge_middle(at), edge_middle(at + 1))
  shrunk([first * inner, first, corners[(at + 1) % 6], second, second * inner], 0.87)
}

pub fn draw(brush: Brush, place: Place, cell: Cell, look: Look) {
  top = brush.camera.top_of(place, look)
  fall = fall_to(brush, place, look, cell.ground)
  if cell.lava == 0 {
    return draw_columns(brush, place, cell.grain, look, top, fall)
  }

  brush.prism(brush.hexagon(top), fall, hex(0x4a3038), look.glow())
  molten_fall = fall_to(brush, place, look, cell.solid_height())
  brush.prism(
    brush.hexagon(top, size: 1.02),
    molten_fall,
    look.glow().mixed(hex(0xff3c0a), 0.6) * 1.15,
    look.glow(),
  )
  brush.figure(top, () => draw_bubbles(brush, place, look))
}

// The pixels from a cell's top down to a height, or to the sea if that comes first.
fn fall_to(brush: Brush, place: Place, look: Look, height: Int) -> F64 {
  bottom = brush.camera.project(center(place), max(waterline, F64(height)))
  max(0.0, bottom.y - brush.camera.top_of(place, look).y)
}

fn draw_columns(brush: Brush, place: Place, grain: Grain, look: Look, top: Point, fall: F64) {
  // This core shows through the cracks, and glows until the rock is cool.
  brush.prism(
    brush.hexagon(top, size: 0.99),
    fall,
    look.glow(),
    look.glow() * (1.0 + look.heat * 1.6),
  )
  (outlines, stone) = match grain {
    :slender => (slender_columns[..], hex(0x5b5d72))
    :medium => (medium_columns[..], hex(0x74748a))
    :broad => (broad_columns[..], hex(0x9a94a8))
  }

  for at, outline in outlines.sorted_by(outline => brush.camera.offset(middle_of(outline)).y) {
    chance = scatter(place * 7 + at)
    lift = chance * 0.035 * brush.camera.scale
    crust = (stone * (0.9 + 0.2 * chance)).mixed(hex(0x40181c), look.heat * 3.0)
    color = crust.mixed(look.glow(), (look.heat - 0.35) * 3.5)
    rim = outline.map(point => top + brush.camera.offset(point) - xy(0.0, lift))
    brush.prism(rim, fall + lift, color * 0.9, color)
    if grain == :broad { brush.fill(shrunk(rim, 0.7), (color * 1.08).css()) }
  }
}

fn draw_bubbles(brush: Brush, place: Place, look: Look) {
  for bubble in 0..3 {
    seed = place * 3 + bubble
    life = (brush.seconds * 0.7 + scatter(seed)).floor_mod(1.0)
    at = xy((scatter(seed + 700) - 0.5) * 0.55, (scatter(seed + 1900) - 0.5) * 0.36)
    brush.oval(at, xy(0.2, 0.13) * life, hex(0xfff0a0).css(opacity: (1.0 - life) * look.heat))
  }
}
