// The parts of the canvas that labels and figures take up.
import ../rules/grid { Point }

// A rectangle of whole pixels.
pub data Patch { left: Int, top: Int, width: Int, height: Int }

fn pixels(length: F64) -> Int { length.round().to_int() else panic("a canvas is finite") }

pub fn Patch.around(middle: Point, size: Point) -> Patch {
  corner = middle - size / 2.0
  Patch {
    left: pixels(corner.x), top: pixels(corner.y), width: pixels(size.x), height: pixels(size.y),
  }
}

pub fn Patch.right(self) -> Int { @left + @width }
pub fn Patch.bottom(self) -> Int { @top + @height }

pub fn Patch.middle(self) -> Point {
  Point { x: F64(@left + @right()), y: F64(@top + @bottom()) } / 2.0
}

pub fn Patch.overlaps(self, other: Patch) -> Bool {
  @left < other.right() and other.left < @right() and @top < other.bottom() and other.top < @bottom()
}

pub fn Patch.holds(self, other: Patch) -> Bool {
  @left <= other.left and other.right() <= @right() and @top <= other.top and other.bottom() <= @bottom()
}
