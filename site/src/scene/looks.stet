// The rules move in whole units, a tick at a time. What's drawn glides after them.
import ../rules/cell { Cell, eruption_heat }
import ./color { Color, hex }

// The ground under the volcano is drawn at this height.
pub const volcano_foot = 2.0

const heat_colors = [hex(0x1c1a26), hex(0x8c1f1a), hex(0xd93410), hex(0xff7414), hex(0xffc23c)]

// `heat` is from 0 to 1.
pub data Look { height: F64, heat: F64 }

pub fn Look.new(cell: Cell) -> Look {
  if cell.is_volcano { return Look { height: volcano_foot, heat: 0.0 } }
  Look { height: F64(cell.height()), heat: F64(cell.heat) / F64(eruption_heat) }
}

pub fn Look.glow(self) -> Color {
  position = @heat * 4.0
  at = position.floor().to_int_clamped(0, 3)
  heat_colors[at].mixed(heat_colors[at + 1], position - F64(at))
}

pub fn glide(edit looks: List<Look>, cells: [Cell], seconds: F64) {
  for place, cell in cells {
    edit look = looks[place]
    target = Look(cell)
    look.height += (target.height - look.height) * eased(5.0, seconds)

    // Lava lights up at once, and crusts over slowly.
    rate = if target.heat > look.heat { 20.0 } else { 2.2 }
    look.heat += (target.heat - look.heat) * eased(rate, seconds)
  }
}

// The share of a difference that closes in some time, which is the same at any frame rate.
pub fn eased(rate: F64, seconds: F64) -> F64 { 1.0 - (-rate * seconds).exp() }
