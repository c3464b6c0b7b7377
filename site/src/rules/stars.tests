import ./cell { Cell }
import ./fixtures { flat }

test "a broad column counts only if it began under the sea and now stands clear of it" {
  var cells = flat(-3)
  cells[0] = Cell { ground: -3, rock: 4, grain: :broad }
  cells[1] = Cell { ground: -3, rock: 3, grain: :broad }
  cells[2] = Cell { ground: 1, rock: 3, grain: :broad }
  cells[3] = Cell { ground: -3, rock: 4, grain: :medium }
  expect broad_columns(Seabed(cells)) == 1

  // Ground that's level with the sea is wet.
  cells[4] = Cell { ground: 0, rock: 1, grain: :broad }
  expect broad_columns(Seabed(cells)) == 2
}
