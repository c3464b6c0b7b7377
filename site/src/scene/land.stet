// The islands that were there before the first throw.
import ../rules/cell { Cell, sea_level }
import ../rules/grid { Place, Point, center }
import ./brush { Brush, scatter, xy }
import ./camera { waterline }
import ./color { Color, hex }
import ./looks { volcano_foot }

const sand = hex(0xe6cb94)
const grass = hex(0x6da356)
const high_grass = hex(0xa5c467)
const earth = hex(0xb08f68)
const chalk = hex(0xfff4e6) * 1.15

pub fn draw_ground(brush: Brush, place: Place, cell: Cell) {
  if cell.ground <= sea_level { return }
  height = if cell.is_volcano { volcano_foot } else { F64(cell.ground) }
  top = brush.camera.project(center(place), height)
  fall = brush.camera.project(center(place), waterline).y - top.y
  is_beach = cell.ground == sea_level + 1
  turf = if is_beach { sand } else { grass.mixed(high_grass, (height - 2.0) / 4.0) }
  color = turf * (0.96 + 0.06 * scatter(place))
  rim = brush.hexagon(top)
  brush.prism(rim, fall, earth.mixed(chalk, (height - 2.0) / 5.0), color)
  brush.line(rim, (color * 0.88).css(), 1.0, is_closed: true)
  if not is_beach { brush.figure(top, () => draw_plants(brush, place)) }
}

fn draw_plants(brush: Brush, place: Place) {
  root = xy(scatter(place + 500) - 0.5, (scatter(place + 900) - 0.4) * 0.6) * 0.55
  brush.line(
    [root + xy(-0.05, -0.07), root, root + xy(0.0, -0.1), root, root + xy(0.06, -0.07)],
    "#477a40",
    0.022,
  )
  if scatter(place + 1300) < 0.5 {
    brush.disc(root * -1.0, 0.028, "#fff3d6")
    brush.disc(root * -1.0 + xy(0.1, 0.04), 0.022, "#ffc3d0")
  }
}
