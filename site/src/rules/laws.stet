// What may happen to a map as time passes. The claims of the seabed and the game are written in
// these terms. Nothing here runs, or calls the code that it judges.
import ./cell { Cell, Grain, hardening_heat }
import ./grid { Place, are_adjacent, cell_count }

// The ground is as it was, and every cell still has all the rock that it had.
pub spec fn keeps_rock(before: [Cell], after: [Cell]) -> Bool {
  before.size == after.size and every at in 0..before.size {
    after[at].ground == before[at].ground and after[at].rock >= before[at].rock
  }
}

// The volcano is where it was, and no lava has come onto it.
pub spec fn spares_volcano(before: [Cell], after: [Cell]) -> Bool {
  before.size == after.size and every at in 0..before.size {
    after[at].is_volcano == before[at].is_volcano
      and (not before[at].is_volcano or after[at].units() <= before[at].units())
  }
}

pub spec fn is_no_hotter(cells: [Cell], limit: Int) -> Bool {
  every at in 0..cells.size { cells[at].heat <= limit }
}

spec fn surface(cell: Cell) -> Int { cell.ground + cell.rock + cell.lava }

// Some molten lava has gone to a lower cell next door, which still isn't the higher of the two.
// Apart from the heat that it took along, nothing else has changed.
pub spec fn is_move(before: [Cell], after: [Cell], from: Place, to: Place) -> Bool {
  before.size == cell_count
    and after.size == cell_count
    and are_adjacent(from, to)
    and surface(before[from]) > surface(before[to])
    and surface(after[from]) >= surface(after[to])
    and after[to].lava > before[to].lava
    and after[from].lava + after[to].lava == before[from].lava + before[to].lava
    and after[from] == Cell { ..before[from], lava: after[from].lava }
    and after[to] == Cell { ..before[to], lava: after[to].lava, heat: after[to].heat }
    and every at in 0..cell_count { at == from or at == to or after[at] == before[at] }
}

// One map leads to the other by that many moves, one after another.
pub spec fn flows_in(moves: Int, before: [Cell], after: [Cell]) -> Bool {
  if moves <= 0 { return after == before }
  any last: List<Cell> {
    flows_in(moves - 1, before, last) and any from: Place {
      any to: Place { is_move(last, after, from, to) }
    }
  }
}

spec fn columns_after(ticks_molten: Int) -> Grain {
  if ticks_molten < 8 { :slender } else if ticks_molten < 24 { :medium } else { :broad }
}

// A layer of lava counts the ticks for which it stays molten. It hardens all at once, into columns
// that come from that count alone, whatever lies beneath. The next layer counts from nothing.
pub spec fn is_tick_of_cooling(before: Cell, after: Cell) -> Bool {
  if after.units() != before.units() { return false }
  if before.lava > 0 and after.heat > hardening_heat {
    return after.lava == before.lava
      and after.ticks_molten == before.ticks_molten + 1
      and after.grain == before.grain
  }

  after.lava == 0
    and after.ticks_molten == 0
    and after.grain
      == if before.lava > 0 { columns_after(before.ticks_molten) } else { before.grain }
}

pub spec fn cools_in_place(before: [Cell], after: [Cell]) -> Bool {
  before.size == after.size
    and every at in 0..before.size { is_tick_of_cooling(before[at], after[at]) }
}

// All that a tick does to a map: its lava makes some moves, and then cools where it lies.
pub spec fn flows_and_cools(before: [Cell], after: [Cell]) -> Bool {
  any flowed: List<Cell> {
    cools_in_place(flowed, after) and any moves: Int { flows_in(moves, before, flowed) }
  }
}
