// How things would end if one more blob were thrown. It's found by playing on with a copy.
import ./aim { Aim }
import ./cell { Cell }
import ./game { Game }
import ./gap { is_gap_of, revealed }
import ./grid { Place, cell_count }
import ./road { Road, after_move, always_ends_as }
import ./seabed { Seabed }

// What a cell that gains rock would be.
pub type Fate = wet | dry | broad

pub data Gain { place: Place, fate: Fate }

// `ending` is the game once the goat has given its verdict.
pub data Forecast { ending: Game, gains: List<Gain>, gap: List<Place> }

// The goat would fail, with no lava left to mend the road.
pub fn Forecast.is_dead_end(self) -> Bool { @ending.reserve == 0 and @ending.has_failed() }

pub fn foresee(take road: Road, aim: Aim) -> Forecast? {
  spec now = (old road).game
  claim (result is none) == not now.can_throw()

  // The throw ends just as it was foreseen, whenever the goat is sent.
  claim if result is some(forecast) {
    after_move(now, :throw(aim.direction, aim.strength, aim.size)) is some(thrown)
      and always_ends_as(thrown, forecast.ending)
  }

  claim if result is some(Forecast { ending, gains, gap }) {
    ending.stage is :judged(trek)
      and are_gains(gains, now.seabed, ending.seabed)
      and if trek.has_crossed { gap.is_empty() } else { is_gap_of(ending, gap) }
  }

  if not road.game.can_throw() { return none }
  present = copy road.game.seabed
  road.make(:throw(aim.direction, aim.strength, aim.size))
  road.finish()
  ending = road.game
  Forecast { ending, gains: gains_between(present, ending.seabed), gap: revealed(ending) }
}

// They're just the cells with more rock than before, and each has the right fate.
spec fn are_gains(gains: [Gain], before: Seabed, after: Seabed) -> Bool {
  are_all_there = every place: Place {
    if after.cells[place].rock > before.cells[place].rock {
      any gain in gains { gain.place == place }
    }
  }

  are_all_there and every gain in gains {
    cell = after.cells[gain.place]
    is_wet = cell.ground + cell.rock + cell.lava <= 0
    cell.rock > before.cells[gain.place].rock
      and (gain.fate == :wet) == is_wet
      and (gain.fate == :broad) == (not is_wet and cell.grain == :broad)
  }
}

fn gains_between(before: Seabed, after: Seabed) -> List<Gain> {
  claim are_gains(result, before, after)

  var gains = List<Gain>()
  for place in 0..cell_count {
    cell = after.cells[place]
    if cell.rock > before.cells[place].rock { gains.push(Gain { place, fate: fate_of(cell) }) }
  }

  gains
}

fn fate_of(cell: Cell) -> Fate {
  if not cell.is_dry() { return :wet }
  if cell.grain == :broad { :broad } else { :dry }
}
