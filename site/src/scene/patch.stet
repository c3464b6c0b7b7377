// The parts of the canvas that labels and figures take up.
import ../rules/grid { Point }

// A rectangle of whole pixels.
pub data Patch { left: Int, top: Int, width: Int, height: Int }

// The pixels that are left between the heading and a patch that's moved below it.
const margin = 2

fn pixels(length: F64) -> Int { length.round().to_int() else panic("a canvas is finite") }

pub fn Patch.around(middle: Point, size: Point) -> Patch {
  corner = middle - size / 2.0
  Patch {
    left: pixels(corner.x),
    top: pixels(corner.y),
    width: pixels(size.x),
    height: pixels(size.y),
  }
}

pub fn Patch.right(self) -> Int { @left + @width }
pub fn Patch.bottom(self) -> Int { @top + @height }

pub fn Patch.middle(self) -> Point {
  Point { x: F64(@left + @right()), y: F64(@top + @bottom()) } / 2.0
}

pub fn Patch.overlaps(self, other: Patch) -> Bool {
  @left < other.right()
    and other.left < @right()
    and @top < other.bottom()
    and other.top < @bottom()
}

pub fn Patch.holds(self, other: Patch) -> Bool {
  @left <= other.left
    and other.right() <= @right()
    and @top <= other.top
    and other.bottom() <= @bottom()
}

spec fn Patch.has_pixel(self, x: Int, y: Int) -> Bool {
  @left <= x < @left + @width and @top <= y < @top + @height
}

// It's between the canvas's top and bottom, and shares no pixel with the heading. That's only asked
// of a canvas that has room for it under the heading.
pub spec fn Patch.keeps_below(self, heading: [Patch], canvas: Patch) -> Bool {
  lowest_top = canvas.top + canvas.height - @height
  has_room = canvas.top <= lowest_top
    and every part in heading { part.top + part.height <= lowest_top }
  if has_room {
    canvas.top <= @top <= lowest_top and every part in heading {
      every x: Int {
        every y: Int { not (@has_pixel(x, y) and part.has_pixel(x, y)) }
      }
    }
  }
}

// Slides a patch straight down until it's clear of the heading, but keeps it on the canvas.
pub fn Patch.moved_below(self, heading: [Patch], canvas: Patch) -> Patch {
  claim result.keeps_below(heading, canvas)
  claim result == Patch { ..self, top: result.top }

  // It never moves farther than to just under the heading.
  claim result.top <= max(@top, canvas.top)
    or any part in heading { result.top <= part.top + part.height + margin }

  var top = max(@top, canvas.top)
  for at, part in heading {
    invariant every passed in heading[..at] {
      @right() <= passed.left or passed.right() <= @left or passed.bottom() <= top
    }

    if part.left - margin < @right() and @left < part.right() + margin {
      top = max(top, part.bottom() + margin)
    }
  }

  Patch { ..self, top: min(top, canvas.bottom() - @height) }
}

// Slides a patch the shortest way to where it's on the canvas, and covers nothing that's taken.
pub fn Patch.moved_clear(self, canvas: Patch, taken: [Patch]) -> Patch? {
  claim if result is some(moved) {
    moved.width == @width and moved.height == @height and every x: Int {
      every y: Int {
        if moved.has_pixel(x, y) {
          canvas.has_pixel(x, y) and every other in taken { not other.has_pixel(x, y) }
        }
      }
    }
  }

  // On each axis, the best place is where it began, or else up against something.
  var best: Patch? = none, shortest = Int.max_value()
  tops = [@top, canvas.top, canvas.bottom() - @height]
    + taken.flat_map(other => [other.top - @height, other.bottom()])
  for top in tops.sorted_by(top => (top - @top).abs()) {
    if (top - @top).pow(2) >= shortest { break }
    beside = taken.filter(other => other.top < top + @height and top < other.bottom())
    lefts = [@left, canvas.left, canvas.right() - @width]
      + beside.flat_map(other => [other.left - @width, other.right()])
    for left in lefts {
      moved = Patch { ..self, left, top }
      distance = (left - @left).pow(2) + (top - @top).pow(2)
      if distance < shortest
          and canvas.holds(moved)
          and not beside.any(other => other.overlaps(moved)) {
        best = moved
        shortest = distance
      }
    }
  }

  best
}
