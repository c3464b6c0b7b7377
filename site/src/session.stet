// The game that's being played, and everything that the player can do to it.
import ./rules/aim { Aim }
import ./rules/game { Game }
import ./rules/levels { levels }

const ticks_per_second = 8.0

pub var game = Game(levels[0])
pub var aim = Aim { direction: 20, strength: 16 }

// How much of the time to the next tick has passed, from 0 to 1.
pub var tick_share = 0.0

pub fn set_aim(aim: Aim) { @aim = aim }

pub fn throw() {
  if not @game.can_throw() { return }
  if @game.is_still() { @tick_share = 0.0 }
  @game.throw(@aim)
}

pub fn advance(seconds: F64) {
  @tick_share += seconds * ticks_per_second
  while @tick_share >= 1.0 {
    @tick_share -= 1.0
    _ = @game.tick()
  }
}
