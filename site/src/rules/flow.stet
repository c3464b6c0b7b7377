// Decides where lava tries to go. It only proposes moves, and the seabed carries out as much of
// each as the rules allow, so nothing here can lose lava or send it uphill.
import ./cell { Cell }
import ./grid { Place, cell_count, neighbors }

const stiffening_heat = 800

pub data Spill { from: Place, to: Place, amount: Int, drop: Int }

// All the spills are planned from the same moment, so that lava moves one cell at a time in every
// direction. The steepest come first, and so get the lava when there's too little for all.
pub fn plan(cells: [Cell]) -> List<Spill> {
  var spills = List<Spill>()
  for from in 0..cell_count {
    if cells[from].lava == 0 { continue }
    for to in neighbors(from) {
      if not can_run(cells[from], cells[to]) { continue }

      // A tall heap slumps quickly, but keeps a share for each of its other neighbors.
      drop = cells[from].height() - cells[to].height()
      amount = max(1, min(drop, cells[from].lava) / 9)
      spills.push(Spill { from, to, amount, drop })
    }
  }

  spills.sorted_by(spill => -spill.drop)
}

// Lava is thick, and rests on a gentle slope. It stiffens as it cools, and where it meets the
// sea it has to burst its own chilled skin.
pub fn can_run(source: Cell, target: Cell) -> Bool {
  stiffness = if source.heat < stiffening_heat { 3 } else { 2 }
  skin = if target.is_dry() { 0 } else { 2 }
  source.height() - target.height() >= stiffness + skin
}
