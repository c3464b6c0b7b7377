// The goat's try at the crossing.
import ./climb { gentlest_path, is_gentlest }
import ./footing { can_reach, is_chain, is_cool_and_dry, is_footing, step_limit }
import ./grid { Place, are_adjacent, cell_count, center, neighbors }
import ./seabed { Seabed }
import ./survey

// `rise` is negative for a step down.
pub data SteepStep { from: Place, to: Place, rise: Int }

// If the goat can't cross, its path ends as near to the goal as it can get, and `steep_steps` has
// every step that kept it off some other dry ground.
pub data Trek { path: List<Place>, has_crossed: Bool, steep_steps: List<SteepStep> = [] }

pub fn Trek.steps(self) -> Int { @path.size - 1 }

// The goat crosses whenever there's a chain, no chain is shorter than its path, and none that's as
// short climbs less. Even when it can't cross, it never steps into the sea, onto hot rock or off a
// cliff.
pub spec fn is_best_try(seabed: Seabed, trek: Trek, start: Place, goal: Place) -> Bool {
  is_shortest = every chain: List<Place> {
    if is_chain(seabed, chain, start, goal) { trek.has_crossed and trek.path.size <= chain.size }
  }

  if trek.has_crossed {
    return is_shortest
      and is_chain(seabed, trek.path, start, goal)
      and is_gentlest(seabed, trek.path, start, goal)
  }

  end = trek.path.last() else return false
  is_shortest and (trek.path == [start] or is_chain(seabed, trek.path, start, end))
}

spec fn is_too_steep(seabed: Seabed, step: SteepStep) -> Bool {
  (from, to) = (seabed.cells[step.from], seabed.cells[step.to])
  are_adjacent(step.from, step.to)
    and step.rise == (to.ground + to.rock) - (from.ground + from.rock)
    and not (-step_limit <= step.rise <= step_limit)
}

// The step leads from where the goat can get, to cool, dry ground next door where it can't.
spec fn bars_the_way(seabed: Seabed, start: Place, from: Place, to: Place) -> Bool {
  are_adjacent(from, to)
    and is_cool_and_dry(seabed.cells[to])
    and can_reach(seabed, start, from)
    and not can_reach(seabed, start, to)
}

// A goat that fails names every step that barred its way and no other, and each is too steep.
pub spec fn reveals_steep_steps(seabed: Seabed, trek: Trek, start: Place) -> Bool {
  if trek.has_crossed { return trek.steep_steps.is_empty() }
  are_all_named = every from: Place {
    every to: Place {
      if bars_the_way(seabed, start, from, to) { names(trek.steep_steps, from, to) }
    }
  }

  are_all_named and every step in trek.steep_steps {
    is_too_steep(seabed, step) and bars_the_way(seabed, start, step.from, step.to)
  }
}

spec fn names(steps: [SteepStep], from: Place, to: Place) -> Bool {
  any step in steps { step.from == from and step.to == to }
}

pub fn try_crossing(seabed: Seabed, start: Place, goal: Place) -> Trek {
  claim is_best_try(seabed, result, start, goal)
  claim reveals_steep_steps(seabed, result, start)

  distances = survey.distances_from(seabed, start)
  prove every chain: List<Place> {
    if is_chain(seabed, chain, start, goal) {
      distances[goal] is some(distance) and distance < chain.size
    }
  } by {
    survey.no_chain_is_shorter(seabed, distances, chain, start, goal)
  }

  if distances[goal] is not none {
    return Trek { path: gentlest_path(seabed, distances, start, goal), has_crossed: true }
  }

  end = closest_reached(distances, goal) else return Trek { path: [start], has_crossed: false }
  path = survey.path_to(seabed, distances, start, end)
  Trek { path, has_crossed: false, steep_steps: steep_steps(seabed, distances, start) }
}

fn closest_reached(distances: [Int?], goal: Place) -> Place? {
  require distances.size == cell_count
  claim if result is some(place) { distances[place] is not none }
  claim if result is none {
    every place: Place { distances[place] is none }
  }

  var reached = List<Place>()
  for place in 0..cell_count {
    if distances[place] is not none { reached.push(place) }
  }

  reached.min_by(place => (center(place) - center(goal)).length())
}

fn steep_steps(seabed: Seabed, distances: [Int?], start: Place) -> List<SteepStep> {
  proved require survey.is_survey(seabed, distances, start)
  claim every step in result {
    is_too_steep(seabed, step) and bars_the_way(seabed, start, step.from, step.to)
  }

  claim every from: Place {
    every to: Place {
      if bars_the_way(seabed, start, from, to) { names(result, from, to) }
    }
  }

  prove every place: Place {
    can_reach(seabed, start, place) == (distances[place] is not none)
  } by {
    survey.has_distance_just_if_in_reach(seabed, distances, start, place)
  }

  var steps = List<SteepStep>()
  for from in 0..cell_count {
    if distances[from] is none { continue }
    around = neighbors(from)
    for at, to in around {
      invariant every done in around[..at] {
        if bars_the_way(seabed, start, from, done) { names(steps, from, done) }
      }

      if distances[to] is none and is_footing(seabed.cells[to]) {
        rise = seabed.cells[to].solid_height() - seabed.cells[from].solid_height()
        steps.push(SteepStep { from, to, rise })
      }
    }
  }

  steps
}
