import ../rules/fixtures { giants_stair }
import ../rules/grid { place_at }

test "on a level seabed, every cell is on the canvas and can be pointed at" {
  (width, height) = each((1280.0, 640.0), (390.0, 560.0), (800.0, 280.0), (2500.0, 1200.0))
  camera = Camera(width, height)
  cells = List.filled(cell_count, Cell { ground: -2 })
  for place in 0..cell_count {
    top = camera.project(center(place), -2.0)
    expect 0.0 < top.x < width and camera.horizon() < top.y < height
    expect camera.place_under(top, cells) == place
  }
}

test "a cliff hides the sea behind it, and its wall is part of it" {
  camera = Camera(1280.0, 640.0)
  (cells, stack) = (giants_stair.cells(), place_at(12, 3))
  expect camera.place_under(camera.project(center(stack), each(8.0, 3.0)), cells) == stack
}
