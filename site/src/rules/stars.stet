// The three stars that a crossing can earn.
import json { Json }
import ./cell { sea_level }
import ./game { Game }
import ./seabed { Seabed }

pub type Star = crossing | par | masonry
pub Star is Json

// Lava always cools slowly on land, so only columns that were raised from the sea count.
pub fn broad_columns(seabed: Seabed) -> Int {
  seabed.cells.count(
    cell => cell.grain == :broad and cell.ground <= sea_level < cell.solid_height()
  )
}

// Whether a star's goal is met so far. The star isn't earned until the goat is across.
pub fn is_met(star: Star, game: Game) -> Bool {
  match star {
    :crossing => game.is_won()
    :par => game.throws <= game.level.par
    :masonry => broad_columns(game.seabed) >= game.level.broad_goal
  }
}

pub fn earned(game: Game) -> List<Star> {
  claim result.is_empty() == not game.is_won()
  claim result.has(:crossing) == (game.stage is :judged(trek) and trek.has_crossed)
  claim result.has(:par) == (game.is_won() and game.throws <= game.level.par)
  claim result.has(:masonry)
    == (game.is_won() and broad_columns(game.seabed) >= game.level.broad_goal)

  if not game.is_won() { return [] }
  Star.all.filter(star => is_met(star, game))
}

// Stars add up over several tries, and a worse try takes none away.
pub fn merged(kept: [Star], new: [Star]) -> List<Star> {
  claim every star: Star { result.has(star) == (kept.has(star) or new.has(star)) }

  Star.all.filter(star => kept.has(star) or new.has(star))
}
