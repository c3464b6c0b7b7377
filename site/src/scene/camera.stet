// Fits the map to the canvas, seen from above at a slant. On a wide canvas the road runs from left
// to right, and on a tall one it runs from top to bottom.
import ../rules/cell { Cell }
import ../rules/grid { Place, Point, cell_count, center, row_spacing }
import ./looks { Look }
import ./patch { Patch }

// The sea is drawn halfway up a unit, so that it's plain whether a cell is awash or dry.
pub const waterline = 0.5

// No chart can show a deeper sea.
pub const deepest_bed = -9.0

// These are in cells, and leave room for the reef.
const map_middle = Point { x: 11.25, y: 6.06 }
const map_length = 24.4
const map_breadth = 14.1
const unit_height = 0.15

// Water looks shallower than it is, which also keeps each cell close to the surface above it.
const refraction = 0.45

// The pixels at the top that are left for the sky and the heading.
const least_sky = 130.0

// `scale` is the width of a cell in pixels, and `slant` is how much the ground is foreshortened.
// `relief` is 1 when heights are drawn in full.
pub data Camera { size: Point, middle: Point, scale: F64, slant: F64, relief: F64, is_tall: Bool }

pub fn Camera.new(width: F64, height: F64, relief: F64 = 1.0) -> Camera {
  is_tall = height > width
  (across, down) = if is_tall { (map_breadth, map_length) } else { (map_length, map_breadth) }
  room = height - min(least_sky, height * 0.25)
  scale = min(width / across, room / (down * 0.6 + 1.0))
  slant = ((room / scale - 1.0) / down).clamp(0.6, 0.74)
  map_height = (down * slant + 1.0) * scale
  bottom = height - (room - map_height) * 0.35

  // Most of the spare cell goes in front, where deep water is drawn lower.
  middle = Point { x: width / 2.0, y: bottom - map_height / 2.0 - 0.25 * scale }
  Camera { size: Point { x: width, y: height }, middle, scale, slant, relief, is_tall }
}

// Turns a distance on the ground into a distance on the screen.
pub fn Camera.offset(self, along: Point) -> Point {
  turned = if @is_tall { Point { x: -along.y, y: along.x } } else { along }
  Point { x: turned.x, y: turned.y * @slant } * @scale
}

pub fn Camera.project(self, point: Point, height: F64) -> Point {
  above = height - waterline
  lift = if above < 0.0 { above * refraction } else { above }
  @middle + @offset(point - map_middle) - Point { y: lift * unit_height * @relief * @scale }
}

// The middle of a cell's top, on the screen.
pub fn Camera.top_of(self, place: Place, look: Look) -> Point {
  @project(center(place), look.height)
}

pub fn Camera.canvas(self) -> Patch { Patch.around(@size / 2.0, @size) }

pub fn Camera.horizon(self) -> F64 { @project(Point {}, waterline).y - @scale * 0.8 }

pub fn Camera.back_to_front(self) -> List<Place> {
  var places = List<Place>()
  for place in 0..cell_count { places.push(place) }
  if @is_tall { places.sort_by(place => center(place).x) }
  places
}

// The cell whose top or wall shows at a point on the screen.
pub fn Camera.place_under(self, pointer: Point, cells: [Cell]) -> Place? {
  @back_to_front().last_where(place => {
    look = Look(cells[place])
    top = @top_of(place, look)
    bottom = @project(center(place), if look.height > waterline { waterline } else { look.height })

    // A wall goes on a little way under the sea, down to the cell in front.
    closest = Point { x: top.x, y: pointer.y.clamp(top.y, bottom.y + @scale * 0.7) }
    @is_in_hexagon(pointer - closest)
  })
}

fn Camera.is_in_hexagon(self, from_middle: Point) -> Bool {
  (across, down) = (from_middle.x.abs() / @scale, from_middle.y.abs() / (@scale * @slant))
  (east, south) = if @is_tall { (down, across) } else { (across, down) }
  max(east, east / 2.0 + south * row_spacing) <= 0.501
}
