import ./fixtures { strait }

type Wait = Int where 0 <= it <= 60

test "a road that's written out and played again ends as a game that was never saved" (
  steps: [(Move, Wait); 4],
) {
  var road = Road(strait(150)), unsaved = Game(strait(150))
  for (move, ticks) in steps {
    if is_allowed(road.game, move) { road.make(move) }
    match move {
      :throw(direction, strength, size) => unsaved.throw(Aim { direction, strength, size })
      :call_goat => unsaved.call_goat()
    }

    for _ in 0..ticks { expect road.tick() == unsaved.tick() }
  }

  for _ in 0..200 { _ = unsaved.tick() }
  moves = json.decode<List<TimedMove>>(json.encode(road.moves))
  expect replay(strait(150), moves)?.road.game == some(unsaved)
}

const spit = Move.throw(0, 20, :small)

// Each move comes with the pause before it. There's lava for two Spits.
fn is_playable(moves: [(Size, Move)]) -> Bool {
  replay(strait(20), moves.map(((pause, move)) => TimedMove { pause, move })) is not none
}

test is_playable {
  [(0, spit), (0, spit)]                  => true
  [(0, spit), (0, spit), (0, spit)]       => false
  [(0, spit), (9, :call_goat)]            => true
  [(0, spit), (0, spit), (0, :call_goat)] => false
  [(0, :call_goat), (6, spit)]            => true
  [(0, :call_goat), (5, spit)]            => false
  [(0, :call_goat), (7, spit)]            => false
  [(0, :call_goat), (6, :call_goat)]      => false
  [(1, spit)]                             => false
  [(0, spit), (1_000_000_000_000, spit)]  => false
}

test "a road with Skips in it ends as one that waited, and is saved as the same moves" (
  steps: [(Move, Wait?); 4],
) {
  var skipping = Road(strait(150)), waiting = Road(strait(150))
  for (move, ticks) in steps {
    if is_allowed(waiting.game, move) {
      skipping.make(move)
      waiting.make(move)
    }

    for _ in 0..(ticks else 200) { _ = waiting.tick() }
    for _ in 0..(ticks else 0) { _ = skipping.tick() }
    if ticks is none { skipping.settle() }
    expect skipping == waiting
  }
}
