// Where a road is short: the wet cells on the chain that would take the least rock to make dry.
import ./cell { Cell, sea_level }
import ./game { Game }
import ./grid { Place, are_adjacent, cell_count, neighbors }
import ./level { goat_home }
import ./seabed { Seabed }

// The functions below say what's meant by the gap. They don't call the code that finds it.
spec fn is_route(seabed: Seabed, chain: [Place], from: Place, to: Place) -> Bool {
  chain.size > 0
    and chain[0] == from
    and chain[chain.size - 1] == to
    and (every i in 0..chain.size { not seabed.cells[chain[i]].is_volcano })
    and every i in 1..chain.size { are_adjacent(chain[i - 1], chain[i]) }
}

spec fn fill_of(cell: Cell) -> Int { max(0, 1 - (cell.ground + cell.rock + cell.lava)) }

spec fn fill_along(seabed: Seabed, chain: [Place]) -> Int {
  chain.sum(place => fill_of(seabed.cells[place]))
}

spec fn wet_along(seabed: Seabed, chain: [Place]) -> [Place] {
  chain.filter(place => fill_of(seabed.cells[place]) > 0)
}

// The chain needs more fill than this, or as much and at least as many wet cells.
spec fn needs_at_least(seabed: Seabed, chain: [Place], fill: Int, wet_cells: Int) -> Bool {
  fill < fill_along(seabed, chain)
    or (fill == fill_along(seabed, chain) and wet_cells <= wet_along(seabed, chain).size)
}

spec fn is_cheapest(seabed: Seabed, chain: [Place], from: Place, to: Place) -> Bool {
  is_route(seabed, chain, from, to) and every other: List<Place> {
    if is_route(seabed, other, from, to) {
      needs_at_least(seabed, other, fill_along(seabed, chain), wet_along(seabed, chain).size)
    }
  }
}

pub spec fn is_gap_of(game: Game, gap: [Place]) -> Bool {
  any chain: List<Place> {
    is_cheapest(game.seabed, chain, goat_home, game.level.goal)
      and gap == wet_along(game.seabed, chain)
  }
}

// The gap, from the goat's home onward. It's empty unless the goat has failed.
pub fn revealed(game: Game) -> List<Place> {
  claim if game.stage is :judged(trek) and not trek.has_crossed {
    is_gap_of(game, result)
  } else {
    result.is_empty()
  }

  // Nobody is sent to fill a cell that's dry already.
  claim every place in result { not game.seabed.cells[place].is_dry() }

  if not game.has_failed() { return [] }
  route = cheapest(game.seabed, goat_home, game.level.goal)
    else panic("the volcano never cuts the goat off from the flag")
  route.chain.filter(place => not game.seabed.cells[place].is_dry())
}

data Cost { fill: Int = 0, wet_cells: Int = 0 }

fn Cost.with_cell(self, cell: Cell) -> Cost {
  if cell.is_dry() { return self }
  Cost { fill: @fill + sea_level + 1 - cell.height(), wet_cells: @wet_cells + 1 }
}

fn Cost.is_below(self, other: Cost) -> Bool {
  @fill < other.fill or (@fill == other.fill and @wet_cells < other.wet_cells)
}

data Route { chain: List<Place>, cost: Cost }

spec fn Route.leads(self, seabed: Seabed, from: Place, to: Place) -> Bool {
  is_route(seabed, @chain, from, to)
    and @cost.fill == fill_along(seabed, @chain)
    and @cost.wet_cells == wet_along(seabed, @chain).size
}

// Each route so far is a real one to its cell, and the start has one that can't be bettered.
spec fn are_routes(seabed: Seabed, routes: [Route?], start: Place) -> Bool {
  routes.size == cell_count
    and routes[start] is some(first)
    and needs_at_least(seabed, [start], first.cost.fill, first.cost.wet_cells)
    and every place: Place {
      if routes[place] is some(route) { route.leads(seabed, start, place) }
    }
}

// This step gives no cheaper route than the one that's known.
spec fn has_tried(seabed: Seabed, routes: [Route?], from: Place, to: Place) -> Bool {
  fill = fill_of(seabed.cells[to])
  if routes.get(from) is some(some(route))
      and are_adjacent(from, to)
      and not seabed.cells[to].is_volcano {
    routes.get(to) is some(some(known))
      and (known.cost.fill < route.cost.fill + fill
        or (known.cost.fill == route.cost.fill + fill
          and known.cost.wet_cells <= route.cost.wet_cells + min(fill, 1)))
  }
}

spec fn has_tried_all(seabed: Seabed, routes: [Route?]) -> Bool {
  every from: Place {
    every to: Place { has_tried(seabed, routes, from, to) }
  }
}

// Of routes that cost the same, the first to be found is kept.
fn cheapest(seabed: Seabed, start: Place, goal: Place) -> Route? {
  claim match result {
    some(route) => is_cheapest(seabed, route.chain, start, goal)
    none => every chain: List<Place> { not is_route(seabed, chain, start, goal) }
  }

  if seabed.cells[start].is_volcano { return none }
  var routes: List<Route?> = List.filled(cell_count, none)
  routes[start] = Route { chain: [start], cost: Cost {}.with_cell(seabed.cells[start]) }
  loop {
    // Every route is a real one throughout, so the sweeps only have to make them cheap.
    invariant are_routes(seabed, routes, start)

    if not sweep(seabed, edit routes, start) { break }
  }

  prove every chain: List<Place> {
    if is_route(seabed, chain, start, goal) {
      routes[goal] is some(route)
        and needs_at_least(seabed, chain, route.cost.fill, route.cost.wet_cells)
    }
  } by {
    no_chain_is_cheaper(seabed, routes, chain, start, goal)
  }

  routes[goal]
}

// Tries every step on the map, and returns whether any of them gave a cheaper route.
fn sweep(seabed: Seabed, edit routes: List<Route?>, start: Place) -> Bool {
  proved require are_routes(seabed, routes, start)
  claim are_routes(seabed, routes, start)
  claim result or has_tried_all(seabed, routes)

  var has_changed = false
  for from in 0..cell_count {
    invariant has_changed or routes == old routes
    invariant has_changed or every done in 0..from {
      every to: Place { has_tried(seabed, old routes, done, to) }
    }

    around = neighbors(from)
    for at, to in around {
      invariant has_changed
        or every done in around[..at] { has_tried(seabed, old routes, from, done) }

      routes[to] = cheaper_by_step(seabed, routes, start, from, to) else continue
      has_changed = true
    }
  }

  has_changed
}

fn cheaper_by_step(
  seabed: Seabed,
  routes: [Route?],
  start: Place,
  from: Place,
  to: Place,
) -> Route? {
  proved require are_routes(seabed, routes, start) and are_adjacent(from, to)
  claim match result {
    some(route) => route.leads(seabed, start, to)
      and if routes[to] is some(known) { route.cost.is_below(known.cost) }
    none => has_tried(seabed, routes, from, to)
  }

  route = try routes[from]
  if seabed.cells[to].is_volcano { return none }
  cost = route.cost.with_cell(seabed.cells[to])
  if routes[to] is some(known) and not cost.is_below(known.cost) { return none }
  Route { chain: route.chain + [to], cost }
}

proof fn no_chain_is_cheaper(
  seabed: Seabed,
  routes: [Route?],
  chain: [Place],
  start: Place,
  end: Place,
) {
  require are_routes(seabed, routes, start) and has_tried_all(seabed, routes)
  claim if is_route(seabed, chain, start, end) {
    routes[end] is some(route)
      and needs_at_least(seabed, chain, route.cost.fill, route.cost.wet_cells)
  }

  if is_route(seabed, chain, start, end) and chain.size > 1 {
    no_chain_is_cheaper(seabed, routes, chain[..chain.size - 1], start, chain[chain.size - 2])
  }
}
