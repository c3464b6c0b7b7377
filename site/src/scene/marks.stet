// Marks that lie flat on the cells, in front of the map, so that no cliff hides one.
import ../rules/grid { Place, Point, center }
import ./brush { Brush, xy }
import ./camera { Camera }
import ./looks { Look }
import ./patch { Patch }

fn top_of(camera: Camera, place: Place, looks: [Look]) -> Point {
  camera.project(center(place), looks[place].height)
}

// The room that any mark on this cell takes up.
pub fn patch_of(camera: Camera, place: Place, looks: [Look]) -> Patch {
  Patch.around(top_of(camera, place, looks), xy(1.1, 1.1 * camera.slant) * camera.scale)
}

// A diamond is dark inside, so that a height can be read on it.
pub fn draw_gap(brush: Brush, gap: [Place], looks: [Look]) {
  camera = brush.camera
  for place in gap {
    diamond = [xy(1.0, 0.0), xy(0.0, 1.0), xy(-1.0, 0.0), xy(0.0, -1.0)].map(
      corner => top_of(camera, place, looks) + camera.offset(corner * 0.3)
    )
    brush.fill(diamond, "#1a1033")
    brush.line(diamond, "#ffee33", max(1.3, camera.scale * 0.05), is_closed: true)
  }
}
