// The sea, and the seabed that shows through it.
import browser
import ../rules/cell { Cell }
import ../rules/grid { Place, center }
import ./brush { Brush, scatter, xy }
import ./camera { deepest_bed, waterline }
import ./color { Color, hex }
import ./looks { Look }
import ./sky

const deep = hex(0x0c2c4b)
const middling = hex(0x14728a)
const sunken_rock = hex(0x24405c)
const shallow = hex(0x7fdcc0)

pub fn draw_depths(brush: Brush) {
  brush.pen.fill_style = deep.css()
  brush.pen.fill_rect(0, brush.camera.horizon(), brush.camera.size.x, brush.camera.size.y)
}

// Draws the part of a cell that's under water.
pub fn draw_bed(brush: Brush, place: Place, cell: Cell, look: Look) {
  sunk = min(look.height, waterline)
  water = water_color(-sunk) * (0.97 + 0.06 * scatter(place))
  bed = if cell.has_lava_or_rock() { water.mixed(sunken_rock, 0.5) } else { water }
  color = bed.mixed(look.glow(), min(look.heat * 1.8, 0.9))
  top = brush.camera.project(center(place), sunk)
  floor = brush.camera.project(center(place), deepest_bed)
  base = xy(top.x, min(top.y + 0.33 * brush.camera.scale, floor.y))
  brush.fill(brush.hexagon(base), color.mixed(deep, 0.3).css())
  brush.fill(brush.hexagon(top, size: 0.985), color.css())
}

fn water_color(depth: F64) -> Color {
  if depth < 4.0 {
    shallow.mixed(middling, depth / 4.0)
  } else {
    middling.mixed(deep, (depth - 4.0) / 5.6)
  }
}

pub fn draw_surface(brush: Brush) {
  (size, horizon, scale) = (brush.camera.size, brush.camera.horizon(), brush.camera.scale)
  brush.band(horizon, horizon + scale * 2.6, [
    (0.0, "#e08a6ec0"), (0.2, "#85527a70"), (1.0, "#3f2c5e00"),
  ])
  for ripple in 1..70 {
    life = (brush.seconds * 0.16 + scatter(ripple)).floor_mod(1.0)
    at = xy(
      scatter(ripple + 200) * size.x + life * scale * 0.6,
      horizon + scatter(ripple + 400) * (size.y - horizon),
    )
    brush.oval(at, xy(scale * 0.3, 0.8), hex(0xcdf3ff).css(opacity: life * (1.0 - life) * 0.9))
  }

  for glint in 1..12 {
    share = F64(glint) / 12.0
    sway = (brush.seconds * 1.1 + F64(glint) * 2.4).sin()
    at = xy(sky.sun_x(brush) + sway * share * scale * 0.4, horizon + share * scale * 1.1)
    brush.oval(
      at,
      xy(scale * (0.55 + 0.2 * sway), 1.0),
      hex(0xffd9a0).css(opacity: 0.7 * (1.0 - share)),
    )
  }
}

pub fn draw_foam(brush: Brush, place: Place) {
  point = center(place)
  swell = (brush.seconds * 1.4 + point.x * 0.7 + point.y).sin()
  brush.fill(
    brush.hexagon(brush.camera.project(point, waterline), size: 1.19 + 0.06 * swell),
    "#e9fffa70",
  )
}
