// One cell of the map: the old ground, the rock that has hardened on it, and molten lava on top.
// A unit of lava fills one cell to a height of one.
import ./laws { is_tick_of_cooling }

// The sea covers whatever is no higher than this.
pub const sea_level = 0

pub const eruption_heat = 1000
pub const hardening_heat = 500

// How many ticks lava has to stay molten in one cell to make each kind of column.
const ticks_for_medium = 8
const ticks_for_broad = 24

pub type Units = Int where it >= 0
pub type Heat = Int where 0 <= it <= eruption_heat

// How wide the columns are that the top layer of rock has cracked into.
pub type Grain = slender | medium | broad

pub data Cell {
  ground: Int,
  rock: Units = 0,
  lava: Units = 0,
  heat: Heat = 0,
  ticks_molten: Int = 0,
  grain: Grain = :slender,
  is_volcano: Bool = false,
}

pub fn Cell.solid_height(self) -> Int { @ground + @rock }
pub fn Cell.height(self) -> Int { @ground + @rock + @lava }
pub fn Cell.is_dry(self) -> Bool { @height() > sea_level }
pub fn Cell.has_lava_or_rock(self) -> Bool { @rock > 0 or @lava > 0 }
pub fn Cell.is_cool(self) -> Bool { @lava == 0 and @heat == 0 }

// All the lava that has reached this cell and stayed, whether it's molten or hard.
pub spec fn Cell.units(self) -> Int { @rock + @lava }

// The new lava mixes with any that's molten here already.
pub fn Cell.with_lava(self, amount: Units, heat: Heat) -> Cell {
  require amount > 0
  claim result == Cell { ..self, lava: result.lava, heat: result.heat }
  claim result.lava == @lava + amount
  claim min(heat, if @lava > 0 { @heat } else { heat }) <= result.heat <= max(heat, @heat)

  lava = @lava + amount
  Cell { ..self, lava, heat: (@lava * @heat + amount * heat) / lava }
}

pub fn Cell.cooled(self, loss: Int) -> Cell {
  require loss > 0
  claim result.units() == @units()
  claim result.ground == @ground and result.rock >= @rock
  claim result.heat < @heat or result.is_cool()
  claim is_tick_of_cooling(self, result)

  heat = max(0, @heat - loss)
  if @lava == 0 { return Cell { ..self, heat, ticks_molten: 0 } }
  if heat > hardening_heat {
    return Cell { ..self, heat, ticks_molten: @ticks_molten + 1 }
  }

  grain = grain_after(@ticks_molten)
  Cell { ..self, rock: @rock + @lava, lava: 0, heat, ticks_molten: 0, grain }
}

fn grain_after(ticks_molten: Int) -> Grain {
  if ticks_molten >= ticks_for_broad { return :broad }
  if ticks_molten >= ticks_for_medium { :medium } else { :slender }
}

pub proof fn slower_cooling_never_narrows_columns(quick: Int, slow: Int) {
  claim if quick <= slow { Int(grain_after(quick)) <= Int(grain_after(slow)) }
}
