type Small = Int where 1 <= it <= 9

fn patch_of(sides: [Small; 4]) -> Patch {
  Patch { left: sides[0] - 2, top: sides[1] - 2, width: sides[2], height: sides[3] }
}

fn distance(from: Patch, to: Patch) -> Int {
  (to.left - from.left).pow(2) + (to.top - from.top).pow(2)
}

test "a patch finds room whenever there is some, and moves no farther than it has to" (
  sides: [Small; 4],
  others: [[Small; 4]; 3],
) {
  (wanted, taken) = (patch_of(sides), others.map(patch_of))
  canvas = Patch { left: 0, top: 0, width: 14, height: 12 }
  free = List
    .filled_by(14 * 12, at => Patch { ..wanted, left: at % 14, top: at / 14 })
    .filter(patch => canvas.holds(patch) and not taken.any(other => other.overlaps(patch)))
  expect wanted.moved_clear(canvas, taken).map(moved => distance(wanted, moved))
    == free.map(patch => distance(wanted, patch)).min()
}
