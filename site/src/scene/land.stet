// Whatever stands above the sea.
import ../rules/cell { Cell }
import ../rules/grid { Place, Point, center }
import ./brush { Brush, scatter, xy }
import ./camera { waterline }
import ./color { Color, hex }

const sand = hex(0xe6cb94)
const grass = hex(0x6da356)
const high_grass = hex(0xa5c467)
const earth = hex(0xb08f68)
const chalk = hex(0xeee0cd)

pub fn draw_ground(brush: Brush, place: Place, ground: Int) {
  height = F64(ground)
  draw_walls(brush, place, waterline, height, earth.mixed(chalk, (height - 2.0) / 5.0))
  top = brush.camera.project(center(place), height)
  turf = if ground == 1 { sand } else { grass.mixed(high_grass, (height - 2.0) / 7.0) }
  color = turf * (0.94 + 0.1 * scatter(place))
  brush.fill(brush.hexagon(top), color.css())
  brush.line(brush.hexagon(top), (color * 0.88).css(), 1.0, is_closed: true)
  if ground > 1 { brush.figure(top, () => draw_plants(brush, place)) }
}

fn draw_plants(brush: Brush, place: Place) {
  root = xy(scatter(place + 500) - 0.5, (scatter(place + 900) - 0.4) * 0.6) * 0.55
  brush.line(
    [root + xy(-0.05, -0.07), root, root + xy(0.0, -0.1), root, root + xy(0.06, -0.07)],
    "#477a40",
    0.022,
  )
  if scatter(place + 1300) < 0.5 {
    brush.disc(root * -1.0, 0.028, "#fff3d6")
    brush.disc(root * -1.0 + xy(0.1, 0.04), 0.022, "#ffc3d0")
  }
}

// Draws the sides of a cell that face the viewer, lit from the right.
pub fn draw_walls(brush: Brush, place: Place, bottom: F64, top: F64, color: Color) {
  middle = brush.camera.project(center(place), top)
  fall = brush.camera.project(center(place), bottom) - middle
  rim = brush.hexagon(middle)
  for at, right in rim {
    left = rim[(at + 1) % 6]
    if right.x - left.x < 0.5 { continue }
    light = 0.7 + 0.3 * (left.y - right.y) / (left - right).length()
    brush.fill([right, left, left + fall, right + fall], (color * light).css())
  }
}
