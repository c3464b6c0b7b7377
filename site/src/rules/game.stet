// One try at one crossing, from the first throw to the goat's verdict. Time passes in ticks.
import ./aim { Aim }
import ./cell { Cell, Units, eruption_heat }
import ./goat { Trek, is_best_try, reveals_steep_steps, try_crossing }
import ./grid { Place }
import ./laws { flows_and_cools, is_no_hotter, keeps_rock, spares_volcano }
import ./level { Level, goat_home }
import ./seabed { Seabed }

pub const ticks_per_hop = 2

// A blob in the air. It lands when it has flown for all of its `flight_ticks`.
pub data Blob { units: Int, landing: Place, flight_ticks: Int, ticks_flown: Int = 0 }
  where units > 0

spec fn Blob.is_due(self) -> Bool { @ticks_flown + 1 >= @flight_ticks }

pub type Stage = building | cooling | walking(trek: Trek, ticks: Int) | judged(trek: Trek)

pub type Game {
  pub readonly level: Level,
  pub readonly seabed: Seabed,
  pub readonly reserve: Units,
  pub readonly blobs: List<Blob> = [],
  pub readonly throws: Int = 0,
  pub readonly stage: Stage = :building,
}
  // Every unit of lava is in the volcano, in the air or on the map.
  claim @reserve + @blobs.sum(blob => blob.units) + @seabed.units() == @level.supply
  // While the goat is out, everything has landed and cooled, and its path and the steps that it
  // blames are right for the map as it is now.
  claim match @stage {
    :walking(trek, _) | :judged(trek) => @blobs.is_empty()
      and @seabed.is_cool()
      and is_best_try(@seabed, trek, goat_home, @level.goal)
      and reveals_steep_steps(@seabed, trek, goat_home)
    else => true
  }

pub fn Game.new(level: Level) -> Game {
  claim result.level == level and result.reserve == level.supply
  claim result.seabed.cells == level.cells() and result.throws == 0 and result.stage is :building

  Game { level, seabed: Seabed(level.cells()), reserve: level.supply }
}

pub fn Game.verdict(self) -> Trek? {
  if @stage is :judged(trek) { trek } else { none }
}

pub fn Game.is_won(self) -> Bool { @stage is :judged(trek) and trek.has_crossed }

pub fn Game.has_failed(self) -> Bool { @stage is :judged(trek) and not trek.has_crossed }

// A goat that was sent too early comes home when the next blob is thrown.
pub fn Game.can_throw(self) -> Bool { @reserve > 0 and (@stage is :building or @has_failed()) }

// The last blob is whatever is left, if that's less than the size that was chosen.
pub fn Game.throw(edit self, aim: Aim) {
  claim identical(@seabed, old @seabed) and identical(@level, old @level)

  // A throw is refused only if the lava is gone, or the goat is called, walking or across.
  spec is_allowed = old @reserve > 0 and match old @stage {
    :building => true
    :cooling | :walking(_, _) => false
    :judged(trek) => not trek.has_crossed
  }

  claim if is_allowed {
    @reserve == max(0, old @reserve - aim.size.units)
      and @throws == old @throws + 1
      and @blobs.last() is some(blob)
      and @blobs == old @blobs + [blob]
      and blob.landing == aim.landing()
  } else {
    identical(self, old self)
  }

  // The last throw calls the goat, and no other does.
  claim if old @reserve > 0 and @reserve == 0 { @stage is :cooling }
  claim if is_allowed and @reserve > 0 { @stage is :building }

  if not @can_throw() { return }
  units = min(aim.size.units, @reserve)
  blob = Blob { units, landing: aim.landing(), flight_ticks: 6 + aim.strength / 20 }
  @reserve -= units
  @blobs.push(blob)
  @throws += 1
  @stage = if @reserve == 0 { :cooling } else { :building }
}

spec fn Game.differs_only_in_stage(self, other: Game) -> Bool {
  identical(@level, other.level)
    and identical(@seabed, other.seabed)
    and @reserve == other.reserve
    and @blobs == other.blobs
    and @throws == other.throws
}

// The goat sets out as soon as everything has landed and cooled.
pub fn Game.call_goat(edit self) {
  claim @differs_only_in_stage(old self)
  claim if old @stage is :building { @stage is :cooling } else { @stage == old @stage }

  if @stage is :building { @stage = :cooling }
}

pub fn Game.is_still(self) -> Bool { @blobs.is_empty() and @seabed.is_cool() }

// Each cell has gained the lava of the blobs that were thrown at it, and nothing else.
spec fn has_landed(blobs: [Blob], before: [Cell], after: [Cell]) -> Bool {
  before.size == after.size and every at in 0..before.size {
    after[at] == Cell { ..before[at], lava: after[at].lava, heat: after[at].heat }
      and after[at].lava
        == before[at].lava + blobs.sum(blob => if blob.landing == at { blob.units } else { 0 })
  }
}

// Returns the blobs that have just landed.
pub fn Game.tick(edit self) -> List<Blob> {
  claim keeps_rock(old @seabed.cells, @seabed.cells)

  // No aim reaches the volcano, as aim.tests shows by trying them all.
  spec all_miss_volcano = every blob in old @blobs {
    not (old @seabed).cells[blob.landing].is_volcano
  }

  claim if all_miss_volcano { spares_volcano(old @seabed.cells, @seabed.cells) }

  // Lava only gets to a cell by landing there, or by running down from next door.
  claim (result.is_empty() and identical(@seabed, old @seabed)) or any poured: List<Cell> {
    has_landed(result, old @seabed.cells, poured) and flows_and_cools(poured, @seabed.cells)
  }

  // Unless more lands, the highest heat on the map falls.
  claim every limit in 1..=eruption_heat {
    if result.is_empty() and is_no_hotter(old @seabed.cells, limit) {
      is_no_hotter(@seabed.cells, limit - 1)
    }
  }

  claim if is_no_hotter(@seabed.cells, 0) { @seabed.is_cool() }

  // Whether the goat has been called makes no difference to the lava.
  claim if (old self).is_still() {
    @seabed == old @seabed
  } else {
    @seabed == move_lava(old @seabed, old @blobs).seabed
  }

  // Each blob flies on until its time is up, and lands where it was thrown.
  claim result == (old @blobs).filter(blob => blob.is_due())
  claim @blobs == (old @blobs)
    .filter(blob => not blob.is_due())
    .map(blob => Blob { ..blob, ticks_flown: blob.ticks_flown + 1 })
  claim identical(@level, old @level) and @reserve == old @reserve and @throws == old @throws

  // The goat sets out once it's called and all is still, walks its whole path, and gives a verdict.
  claim match old @stage {
    :cooling if old @blobs.is_empty() and old @seabed.is_cool() => @stage is :walking(_, 0)
    :walking(trek, ticks) if ticks < (trek.path.size - 1) * ticks_per_hop =>
      @stage is :walking(same, later) and same == trek and later == ticks + 1
    :walking(trek, _) => @stage == :judged(trek)
    else => @stage == old @stage
  }

  if @is_still() or @stage is :walking(_, _) | :judged(_) {
    @move_goat()
    return []
  }

  Moved { seabed, flying, landed } = move_lava(@seabed, @blobs)
  @seabed = seabed
  @blobs = flying
  landed
}

data Moved { seabed: Seabed, flying: List<Blob>, landed: List<Blob> }

fn move_lava(take seabed: Seabed, blobs: [Blob]) -> Moved {
  spec all_miss_volcano = every blob in blobs { not (old seabed).cells[blob.landing].is_volcano }

  var flying = List<Blob>(), landed = List<Blob>()
  for at, blob in blobs {
    invariant flying.sum(blob => blob.units) + seabed.units()
      == blobs[..at].sum(blob => blob.units) + old seabed.units()
    invariant has_landed(landed, old seabed.cells, seabed.cells)
    invariant if landed.is_empty() { identical(seabed, old seabed) }

    // The prover can find this for itself, but slowly.
    invariant if all_miss_volcano { spares_volcano(old seabed.cells, seabed.cells) }

    if blob.ticks_flown + 1 < blob.flight_ticks {
      flying.push(Blob { ..blob, ticks_flown: blob.ticks_flown + 1 })
    } else {
      seabed.pour(blob.landing, blob.units)
      landed.push(blob)
    }
  }

  seabed.tick()
  Moved { seabed, flying, landed }
}

fn Game.move_goat(edit self) {
  @stage = match @stage {
    :cooling if @is_still() => :walking(try_crossing(@seabed, goat_home, @level.goal), 0)
    :walking(trek, ticks) if ticks < trek.steps() * ticks_per_hop => :walking(trek, ticks + 1)
    :walking(trek, _) => :judged(trek)
    else => return
  }
}
