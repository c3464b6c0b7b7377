import ../rules/fixtures { the_shallows }
import ../rules/grid { cell_count }
import ./looks { Look }

test "the cone hides the middle of no cell that's clear of it" {
  (width, height) = each((1280.0, 640.0), (390.0, 560.0))
  (camera, cells) = (Camera(width, height), the_shallows.cells())
  for place in 0..cell_count {
    if center(place).x < 3.5 and center(place).y < 6.5 { continue }
    top = camera.project(center(place), Look(cells[place]).height)
    expect not hides(camera, cells, place, top)
  }
}
