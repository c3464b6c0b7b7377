// A breadth-first search of everywhere that the goat can reach.
import ./footing { Walk, can_reach, can_step, is_chain, is_cool_and_dry, is_footing, is_step }
import ./grid { Place, cell_count, neighbors }
import ./seabed { Seabed }

spec fn is_within(distances: [Int?], place: Place, most: Int) -> Bool {
  distances.get(place) is some(some(distance)) and distance <= most
}

// No distance is too small: each cell that has one is a step on from a cell that's closer.
spec fn leads_back(seabed: Seabed, distances: [Int?], start: Place) -> Bool {
  distances.size == cell_count
    and (distances[start] == some(0)) == is_cool_and_dry(seabed.cells[start])
    and every place: Place {
      if distances[place] is some(distance) {
        (distance == 0 and place == start)
          or (distance > 0 and any from: Place {
            distances[from] == some(distance - 1) and is_step(seabed, from, place)
          })
      }
    }
}

// No distance is too large, or missing, on account of this step.
spec fn has_tried(seabed: Seabed, distances: [Int?], from: Place, to: Place) -> Bool {
  if distances.get(from) is some(some(distance)) and is_step(seabed, from, to) {
    is_within(distances, to, distance + 1)
  }
}

pub spec fn is_survey(seabed: Seabed, distances: [Int?], start: Place) -> Bool {
  leads_back(seabed, distances, start) and every from: Place {
    every to: Place { has_tried(seabed, distances, from, to) }
  }
}

// The fewest steps to each cell, or none for a cell that can't be reached.
pub fn distances_from(seabed: Seabed, start: Place) -> List<Int?> {
  claim is_survey(seabed, result, start)
  claim terminates

  var distances: List<Int?> = List.filled(cell_count, none)
  if not is_footing(seabed.cells[start]) { return distances }
  distances[start] = 0
  var ring = 0
  loop {
    invariant ring >= 0 and leads_back(seabed, distances, start)
    invariant every place: Place {
      distances[place] is none or is_within(distances, place, ring)
    }

    invariant every from: Place {
      every to: Place {
        distances[from] == some(ring) or has_tried(seabed, distances, from, to)
      }
    }

    decreases distances.count(distance => distance is none)

    next = with_next_ring(seabed, distances, ring)
    if next == distances { return distances }
    distances = next
    ring += 1
  }
}

fn with_next_ring(seabed: Seabed, distances: [Int?], ring: Int) -> List<Int?> {
  require distances.size == cell_count
  claim result.size == cell_count
  claim every to: Place {
    is_next = any from: Place { distances[from] == some(ring) and is_step(seabed, from, to) }
    result[to] == if distances[to] is none and is_next { some(ring + 1) } else { distances[to] }
  }

  var next = List<Int?>()
  for to in 0..cell_count {
    is_new = distances[to] is none and step_back(seabed, distances, to, ring) is not none
    next.push(if is_new { some(ring + 1) } else { distances[to] })
  }

  next
}

// Finds a cell in the given ring from which the goat can step to `to`.
fn step_back(seabed: Seabed, distances: [Int?], to: Place, ring: Int) -> Place? {
  require distances.size == cell_count
  claim match result {
    some(from) => distances[from] == some(ring) and is_step(seabed, from, to)
    none => every from: Place {
      distances[from] != some(ring) or not is_step(seabed, from, to)
    }
  }

  neighbors(to).first_where(
    from => distances[from] == some(ring) and can_step(seabed.cells[from], seabed.cells[to])
  )
}

pub fn path_to(seabed: Seabed, distances: [Int?], start: Place, end: Place) -> List<Place> {
  proved require is_survey(seabed, distances, start) and distances[end] is not none
  claim is_chain(seabed, result, start, end)
  claim distances[end] == some(result.size - 1)

  var path: List<Place> = [end]
  while distances[path[0]] is some(distance) and distance > 0 {
    // The path grows backward from the end.
    invariant path.size > 0 and path[path.size - 1] == end

    // It's a chain at every moment.
    invariant every i in 1..path.size { is_step(seabed, path[i - 1], path[i]) }
    invariant distances[path[0]] is some(left) and distances[end] == some(left + path.size - 1)

    from = step_back(seabed, distances, path[0], distance - 1) else panic("a survey leads back")
    path.insert(0, from)
  }

  path
}

pub proof fn no_chain_is_shorter(
  seabed: Seabed,
  distances: [Int?],
  chain: [Place],
  start: Place,
  end: Place,
) {
  require is_survey(seabed, distances, start)
  claim if is_chain(seabed, chain, start, end) {
    distances[end] is some(distance) and distance < chain.size
  }

  if is_chain(seabed, chain, start, end) {
    prove every i in 0..chain.size { is_within(distances, chain[i], i) }
  }
}

pub proof fn has_distance_just_if_in_reach(
  seabed: Seabed,
  distances: [Int?],
  start: Place,
  end: Place,
) {
  require is_survey(seabed, distances, start)
  claim can_reach(seabed, start, end) == (distances[end] is not none)

  if distances[end] is some(distance) {
    traces_back(seabed, distances, start, end, distance)
  } else {
    // Any chain to this cell would have given it a distance.
    prove every walk: Walk { not is_chain(seabed, walk.chain, start, end) }
  }
}

// A cell with a distance is a step on from a closer one, so a chain to that one can be extended.
proof fn traces_back(seabed: Seabed, distances: [Int?], start: Place, end: Place, distance: Int) {
  require leads_back(seabed, distances, start) and distances[end] == some(distance)
  claim can_reach(seabed, start, end)
  decreases distance

  if distance == 0 {
    reaches_by(seabed, Walk { chain: [start] }, start, end)
  } else {
    prove every from: Place {
      if distances[from] == some(distance - 1) and is_step(seabed, from, end) {
        can_reach(seabed, start, end)
      }
    } by {
      traces_back(seabed, distances, start, from, distance - 1)
      prove every walk: Walk {
        if is_chain(seabed, walk.chain, start, from) { can_reach(seabed, start, end) }
      } by {
        reaches_by(seabed, Walk { chain: walk.chain + [end] }, start, end)
      }
    }
  }
}

proof fn reaches_by(seabed: Seabed, walk: Walk, start: Place, end: Place) {
  require is_chain(seabed, walk.chain, start, end)
  claim can_reach(seabed, start, end)
}
