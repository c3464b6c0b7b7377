// The coral reef around the map, which shows that its edge is a wall to lava.
import ../rules/grid { Point, columns, row_spacing, rows }
import ./brush { Brush, scatter, xy }
import ./camera { Camera, deepest_bed, waterline }

// These are dusky, so as not to draw the eye from the road.
const corals = ["#66465f", "#5e405a", "#6e4e66"]

// These are in cells. The crest is measured from the middles of the outermost cells.
const crest_distance = 0.74
const head_spacing = 0.27

// The corners of a frame around the map, clockwise from the back left and back to it. `back` and
// `front` are the heights of those two sides.
fn frame(camera: Camera, margin: F64, back: F64, front: F64) -> List<Point> {
  last = xy(F64(columns) - 0.5, F64(rows - 1) * row_spacing)
  far = camera.project(xy(-margin, -margin), back)
  near = camera.project(last + xy(margin, margin), front)
  (left, right) = (min(far.x, near.x), max(far.x, near.x))
  [xy(left, far.y), xy(right, far.y), xy(right, near.y), xy(left, near.y), xy(left, far.y)]
}

pub fn draw(brush: Brush) {
  scale = brush.camera.scale

  // In front the crest is drawn low, so that it shows beyond even the deepest cell.
  crest = frame(brush.camera, crest_distance, waterline, deepest_bed)
  foot = frame(brush.camera, -0.3, deepest_bed, waterline)
  swell = (brush.seconds * 1.4).sin()
  brush.line(crest, "#e9fffa28", (0.46 + 0.04 * swell) * scale)
  brush.fill(crest + foot.reversed(), "#2e2742")
  brush.line(crest, corals[1], 0.3 * scale)
  for side in 0..4 {
    along = crest[side + 1] - crest[side]
    heads = (along.length() / scale / head_spacing).to_int() else panic("a canvas has a size")
    for head in 0..heads {
      seed = side * 100 + head
      at = crest[side] + along * ((F64(head) + 0.3 * scatter(seed)) / F64(heads))
      radius = (0.17 + 0.07 * scatter(seed + 500)) * scale
      brush.oval(
        at,
        xy(radius, radius * 0.85),
        corals[(seed + seed / 4) % 3],
        tilt: scatter(seed + 900) - 0.5,
      )
    }
  }
}
