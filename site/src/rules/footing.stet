// Where the goat can stand and step.
import ./cell { Cell }
import ./grid { Place, are_adjacent }
import ./seabed { Seabed }

// The goat can step this far, up or down.
pub const step_limit = 2

pub fn is_footing(cell: Cell) -> Bool { cell.is_cool() and cell.is_dry() and not cell.is_volcano }

pub fn can_step(from: Cell, to: Cell) -> Bool {
  is_footing(to) and (to.solid_height() - from.solid_height()).abs() <= step_limit
}

// The functions below say what the brief means by a chain. They don't call the ones
// above, so a slip there fails a proof.
pub spec fn is_cool_and_dry(cell: Cell) -> Bool {
  cell.lava == 0 and cell.heat == 0 and not cell.is_volcano and cell.ground + cell.rock > 0
}

pub spec fn is_step(seabed: Seabed, from: Place, to: Place) -> Bool {
  (a, b) = (seabed.cells[from], seabed.cells[to])
  rise = (b.ground + b.rock) - (a.ground + a.rock)
  are_adjacent(from, to) and is_cool_and_dry(b) and -step_limit <= rise <= step_limit
}

pub spec fn is_chain(seabed: Seabed, chain: [Place], from: Place, to: Place) -> Bool {
  chain.size > 0
    and chain[0] == from
    and chain[chain.size - 1] == to
    and is_cool_and_dry(seabed.cells[from])
    and every i in 1..chain.size { is_step(seabed, chain[i - 1], chain[i]) }
}

// Unlike a List, this has no limit on its size, so a proof can always add a step to it.
pub spec data Walk { chain: List<Place> }

pub spec fn can_reach(seabed: Seabed, from: Place, to: Place) -> Bool {
  any walk: Walk { is_chain(seabed, walk.chain, from, to) }
}
