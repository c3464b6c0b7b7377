// How much a way climbs, and which of the shortest ways climbs least.
import ./footing { can_step }
import ./grid { Place, cell_count, neighbors }
import ./seabed { Seabed }

// The rises of the upward steps, added up.
pub fn climb_along(seabed: Seabed, path: [Place]) -> Int {
  var climb = 0
  for at in 1..path.size {
    rise = seabed.cells[path[at]].solid_height() - seabed.cells[path[at - 1]].solid_height()
    if rise > 0 { climb += rise }
  }

  climb
}

// A shortest way to a cell is a step on from a shortest way to the ring before, so the gentlest
// ways are found a ring at a time.
pub fn gentlest_path(seabed: Seabed, distances: [Int?], start: Place, end: Place) -> List<Place> {
  last_ring = distances[end] else panic("the end is in reach")
  var paths: List<List<Place>> = List.filled(cell_count, [])
  paths[start] = [start]
  for ring in 0..last_ring {
    for to in 0..cell_count {
      if distances[to] == some(ring + 1) {
        paths[to] = paths[gentlest_approach(seabed, distances, paths, to, ring)] + [to]
      }
    }
  }

  paths[end]
}

// The cell in the given ring from which to step to `to`. A tie goes to the first of its neighbors.
fn gentlest_approach(
  seabed: Seabed,
  distances: [Int?],
  paths: [List<Place>],
  to: Place,
  ring: Int,
) -> Place {
  neighbors(to)
      .filter(
        from => distances[from] == some(ring) and can_step(seabed.cells[from], seabed.cells[to])
      )
      .min_by(from => climb_along(seabed, paths[from] + [to]))
    else panic("a survey leads back")
}
