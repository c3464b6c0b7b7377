import ../rules/fixtures { strait }
import ./trail { walked }

test "the goat is drawn part of the way through a hop, with its footprints behind it" {
  var game = Game(strait(10))
  game.call_goat()

  // It sets out on the first tick, and each hop takes two more.
  for _ in 0..4 { _ = game.tick() }
  expect current_hop(game, 0.5) == Hop { from: goat_home + 1, to: goat_home + 2, share: 0.75 }
  expect walked(game) == [goat_home, goat_home + 1]
}
