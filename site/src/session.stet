// The game that's being played.
import ./rules/game { Game }
import ./rules/levels { levels }

pub var game = Game(levels[0])
