// How much a way climbs, and which of the shortest ways climbs least.
import ./footing { can_step, is_chain, is_step }
import ./grid { Place, cell_count, neighbors }
import ./seabed { Seabed }
import ./survey { is_survey }

// This says what's meant by the climb. It doesn't call the code that adds it up.
pub spec fn climb_of(seabed: Seabed, chain: [Place]) -> Int {
  if chain.size < 2 { return 0 }
  (from, to) = (seabed.cells[chain[chain.size - 2]], seabed.cells[chain[chain.size - 1]])
  climb_of(seabed, chain[..chain.size - 1])
    + max(0, (to.ground + to.rock) - (from.ground + from.rock))
}

// The path is a chain, and no other of its length climbs less.
pub spec fn is_gentlest(seabed: Seabed, path: [Place], start: Place, end: Place) -> Bool {
  is_chain(seabed, path, start, end) and every chain: List<Place> {
    if is_chain(seabed, chain, start, end) and chain.size == path.size {
      climb_of(seabed, path) <= climb_of(seabed, chain)
    }
  }
}

pub fn climb_along(seabed: Seabed, path: [Place]) -> Int {
  claim result == climb_of(seabed, path)

  // No descent cancels a rise: the goat climbs at least from any cell to any later one.
  claim every later in 0..path.size {
    every earlier in 0..=later {
      result
        >= seabed.cells[path[later]].solid_height() - seabed.cells[path[earlier]].solid_height()
    }
  }

  // A way that never goes up has no climb.
  claim if (every at in 1..path.size {
    seabed.cells[path[at]].solid_height() <= seabed.cells[path[at - 1]].solid_height()
  }) {
    result == 0
  }

  var climb = 0
  for at in 1..path.size {
    rise = seabed.cells[path[at]].solid_height() - seabed.cells[path[at - 1]].solid_height()
    if rise > 0 { climb += rise }
  }

  climb
}

// Each cell in this ring has the gentlest of its shortest ways.
spec fn has_paths(
  seabed: Seabed,
  distances: [Int?],
  paths: [List<Place>],
  start: Place,
  ring: Int,
) -> Bool {
  paths.size == cell_count and every place: Place {
    if distances.get(place) == some(some(ring)) {
      paths[place].size == ring + 1 and is_gentlest(seabed, paths[place], start, place)
    }
  }
}

// A shortest way to a cell is a step on from a shortest way to the ring before, so the gentlest
// ways are found a ring at a time.
pub fn gentlest_path(seabed: Seabed, distances: [Int?], start: Place, end: Place) -> List<Place> {
  proved require is_survey(seabed, distances, start) and distances[end] is not none
  claim is_gentlest(seabed, result, start, end)
  claim distances[end] == some(result.size - 1)

  last_ring = distances[end] else panic("the end is in reach")
  var paths: List<List<Place>> = List.filled(cell_count, [])
  paths[start] = [start]
  for ring in 0..last_ring {
    invariant has_paths(seabed, distances, paths, start, ring)

    for to in 0..cell_count {
      invariant every done in 0..to {
        if distances[done] == some(ring + 1) {
          paths[done].size == ring + 2 and is_gentlest(seabed, paths[done], start, done)
        }
      }

      if distances[to] == some(ring + 1) {
        from = gentlest_approach(seabed, distances, paths, to, ring)
        proof best_approach_is_gentlest(seabed, distances, paths, start, from, to, ring)
        paths[to] = paths[from] + [to]
      }
    }
  }

  paths[end]
}

// The cell in the given ring from which to step to `to`. A tie goes to the first of its neighbors.
fn gentlest_approach(
  seabed: Seabed,
  distances: [Int?],
  paths: [List<Place>],
  to: Place,
  ring: Int,
) -> Place {
  require distances.size == cell_count and paths.size == cell_count
  claim is_best_approach(seabed, distances, paths, result, to, ring)

  neighbors(to)
      .filter(
        from => distances[from] == some(ring) and can_step(seabed.cells[from], seabed.cells[to])
      )
      .min_by(from => climb_along(seabed, paths[from] + [to]))
    else panic("a survey leads back")
}

spec fn is_best_approach(
  seabed: Seabed,
  distances: [Int?],
  paths: [List<Place>],
  best: Place,
  to: Place,
  ring: Int,
) -> Bool {
  distances.size == cell_count
    and paths.size == cell_count
    and distances[best] == some(ring)
    and is_step(seabed, best, to)
    and every from: Place {
      if distances[from] == some(ring) and is_step(seabed, from, to) {
        climb_of(seabed, paths[best] + [to]) <= climb_of(seabed, paths[from] + [to])
      }
    }
}

// Any other shortest way also comes from that ring, and climbs no less than the path to there did.
proof fn best_approach_is_gentlest(
  seabed: Seabed,
  distances: [Int?],
  paths: [List<Place>],
  start: Place,
  best: Place,
  to: Place,
  ring: Int,
) {
  require is_survey(seabed, distances, start) and ring >= 0 and distances[to] == some(ring + 1)
  require has_paths(seabed, distances, paths, start, ring)
  require is_best_approach(seabed, distances, paths, best, to, ring)
  claim is_gentlest(seabed, paths[best] + [to], start, to)

  prove every chain: List<Place> {
    if is_chain(seabed, chain, start, to) and chain.size == ring + 2 {
      climb_of(seabed, paths[best] + [to]) <= climb_of(seabed, chain)
    }
  } by {
    (earlier, from) = (chain[..ring + 1], chain[ring])
    prove is_chain(seabed, earlier, start, from) and is_step(seabed, from, to)
    survey.no_chain_is_shorter(seabed, distances, earlier, start, from)
    prove distances[from] == some(ring)
    prove climb_of(seabed, paths[from]) <= climb_of(seabed, earlier)
    prove climb_of(seabed, paths[from] + [to]) <= climb_of(seabed, chain)
  }
}
