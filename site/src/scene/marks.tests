import ../rules/fixtures { flat, middle }
import ../rules/grid { columns }

test "a diamond can be pointed at out to the edge of its outline, and no farther" {
  camera = each(Camera(1280.0, 685.0), Camera(390.0, 555.0), Camera(640.0, 197.0, relief: 0.15))
  cells = flat(-9)
  looks = cells.map(cell => Look(cell))
  corners = diamond(camera, middle, looks)
  for at, corner in corners {
    side = corners[(at + 1) % 4] - corner
    half_outline = xy(side.y, -side.x) / side.length() * outline_width(camera) / 2.0
    for share in [0.0, 0.3, 0.7, 1.0] {
      on_side = corner + side * share
      expect diamond_under(camera, on_side + half_outline * 0.9, [middle], cells) == middle
      expect diamond_under(camera, on_side + half_outline * 1.1, [middle], cells) is none
    }
  }
}

test "where two diamonds overlap, the nearest middle wins" {
  camera = Camera(390.0, 555.0)
  var cells = flat(0)
  cells[middle].ground = -9
  looks = cells.map(cell => Look(cell))
  gap: List<Place> = [middle, middle + 1]
  (deep, awash) =
    (camera.top_of(middle, looks[middle]), camera.top_of(middle + 1, looks[middle + 1]))
  for (share, nearest) in [(0.0, middle), (0.45, middle), (0.55, middle + 1), (1.0, middle + 1)] {
    pointer = deep + (awash - deep) * share
    expect gap.all(place => diamond_under(camera, pointer, [place], cells) == place)
    expect diamond_under(camera, pointer, gap, cells) == nearest
  }
}
