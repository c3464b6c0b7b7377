// Helpers that point at the canvas and read its pixels. There are no tests here.
import test_tabs { BrowserTab, TestColor, css }
import ./rules/game { Game }
import ./rules/grid { Place, Point, center, place_at }
import ./scene/brush { xy }
import ./scene/camera { Camera }
import ./scene/looks { Look }

pub const sea = css("canvas")
pub const goat_white = TestColor { r: 255, g: 250, b: 240, a: 255 }
pub const footprint_gold = TestColor { r: 255, g: 215, b: 94, a: 255 }
pub const diamond_inside = TestColor { r: 26, g: 16, b: 51, a: 255 }

pub fn camera_of(tab: BrowserTab, has_ruler: Bool = false) -> Camera {
  box = tab.bounding_box(sea)
  Camera(box.width, box.height, relief: if has_ruler { 0.15 } else { 1.0 })
}

// Where the top of a cell is on the canvas, if it has the given height.
pub fn spot(tab: BrowserTab, column: Int, row: Int, height: Int) -> Point {
  camera_of(tab).project(center(place_at(column, row)), F64(height))
}

pub fn point_at(tab: BrowserTab, at: Point) { tab.point_at(sea, at.x, at.y) }

pub fn click_in_place(tab: BrowserTab) {
  tab.pointer_down()
  tab.pointer_up()
}

pub fn click_at(tab: BrowserTab, at: Point) {
  point_at(tab, at)
  click_in_place(tab)
}

pub fn color_at(tab: BrowserTab, at: Point) -> TestColor { tab.color_at(sea, at.x, at.y) }

// The cells that are painted in a color, at some way from the middle of their tops.
pub fn cells_with(tab: BrowserTab, game: Game, color: TestColor, offset: Point) -> List<Place> {
  camera = camera_of(tab)
  camera.back_to_front().filter(place => {
    height = Look(game.seabed.cells[place]).height
    color_at(tab, camera.project(center(place) + offset, height)) == color
  })
}

// Where the goat's coat shows, of every other pixel in a box with this top left corner.
pub fn coat_in(tab: BrowserTab, corner: Point, width: Int, height: Int) -> List<Point> {
  across = width / 2
  List
    .filled_by(across * (height / 2), at => corner + xy(F64(at % across), F64(at / across)) * 2.0)
    .filter(at => color_at(tab, at) == goat_white)
}

pub fn coat_above(tab: BrowserTab, foot: Point) -> List<Point> {
  coat_in(tab, foot - xy(10.0, 22.0), 24, 24)
}
