// The whole map, and the only code that can change it.
import ./cell { Cell, Units, eruption_heat }
import ./cooling
import ./flow
import ./grid { Place, cell_count, neighbors }
import ./laws {
  cools_in_place, flows_and_cools, flows_in, is_move, is_no_hotter, keeps_rock, spares_volcano,
}

pub type Seabed { pub readonly cells: List<Cell> }
  claim @cells.size == cell_count

pub fn Seabed.new(take cells: List<Cell>) -> Seabed {
  require cells.size == cell_count

  Seabed { cells }
}

// All the lava on the map, molten or hard.
pub spec fn Seabed.units(self) -> Int { @cells.sum(cell => cell.units()) }

pub fn Seabed.is_cool(self) -> Bool {
  claim result == every cell in @cells { cell.lava == 0 and cell.heat == 0 }

  @cells.all(cell => cell.is_cool())
}

pub fn Seabed.pour(edit self, place: Place, amount: Units) {
  require amount > 0
  claim @units() == old @units() + amount
  claim keeps_rock(old @cells, @cells)
  claim old @cells[place].is_volcano or spares_volcano(old @cells, @cells)
  claim if old @cells[place].lava == 0 { @cells[place].heat == eruption_heat }

  @cells[place] = @cells[place].with_lava(amount, eruption_heat)
}

pub fn Seabed.tick(edit self) {
  claim @units() == old @units()
  claim keeps_rock(old @cells, @cells)
  claim spares_volcano(old @cells, @cells)
  claim flows_and_cools(old @cells, @cells)

  // The highest heat on the map always falls, so nobody waits for ever for the lava to cool.
  claim every limit in 1..=eruption_heat {
    if is_no_hotter(old @cells, limit) { is_no_hotter(@cells, limit - 1) }
  }

  claim if is_no_hotter(@cells, 0) { @is_cool() }

  @flow()
  @cool()
}

fn Seabed.flow(edit self) {
  claim @units() == old @units()
  claim keeps_rock(old @cells, @cells)
  claim spares_volcano(old @cells, @cells)
  claim any moves: Int { flows_in(moves, old @cells, @cells) }
  claim every limit: Int {
    if is_no_hotter(old @cells, limit) { is_no_hotter(@cells, limit) }
  }

  spec var moves = 0
  for done, spill in flow.plan(@cells) {
    invariant 0 <= moves <= done and flows_in(moves, old @cells, @cells)

    // An earlier spill may have leveled this slope.
    if flow.can_run(@cells[spill.from], @cells[spill.to]) {
      spec last = @cells
      @spill(spill.from, spill.to, spill.amount)
      spec moves += if @cells == last { 0 } else { 1 }
    }
  }
}

// Moves up to `wanted` units, and never so many that the slope would turn the other way.
fn Seabed.spill(edit self, from: Place, to: Place, wanted: Int) {
  claim @units() == old @units()
  claim keeps_rock(old @cells, @cells)
  claim spares_volcano(old @cells, @cells)
  claim @cells == old @cells or is_move(old @cells, @cells, from, to)

  (source, target) = (@cells[from], @cells[to])
  amount = min(min(wanted, source.lava), (source.height() - target.height()) / 2)
  if amount <= 0 or target.is_volcano or not neighbors(from).has(to) { return }
  @cells[from] = Cell { ..source, lava: source.lava - amount }
  @cells[to] = target.with_lava(amount, source.heat)
}

fn Seabed.cool(edit self) {
  claim @units() == old @units()
  claim keeps_rock(old @cells, @cells)
  claim spares_volcano(old @cells, @cells)
  claim cools_in_place(old @cells, @cells)
  claim every at in 0..cell_count {
    0 < @cells[at].heat < old @cells[at].heat or @cells[at].is_cool()
  }

  // Every loss is worked out from the same moment, so that the order of the cells doesn't matter.
  before = copy @cells
  for place in 0..cell_count {
    @cells[place] = @cells[place].cooled(cooling.heat_loss(before, place))
  }
}
