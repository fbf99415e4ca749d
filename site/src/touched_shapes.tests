import random
import ./area { square_sheet }
import ./helpers { box, paint_box }

// A U in one color, which stands on a bar in another, and a square that's apart from both.
fn scene() -> Ground {
  var ground = box(0, 0, 300, 300)
  paint_box(edit ground, 100, 0, 200, 200, bare)
  paint_box(edit ground, 0, 300, 300, 400, 2)
  paint_box(edit ground, 500, 0, 600, 100, 1)
  ground
}

test "a change disturbs all of its shape, and no other" {
  var after = scene(), bar_and_square = box(500, 0, 600, 100)
  after.paint(0, 0, bare)
  paint_box(edit bar_and_square, 0, 300, 300, 400, 2)
  expect untouched_paint(scene(), after) == bar_and_square
}

test "new paint disturbs a shape that it touches" {
  var after = scene(), all_but_square = scene()
  after.paint(600, 50, 3)
  paint_box(edit all_but_square, 500, 0, 600, 100, bare)
  expect untouched_paint(scene(), after) == all_but_square
}

const patch_cells = 12

// The touched cells of the sheet's top left corner, found by spreading a step at a time.
fn plainly_touched(before: Ground, after: Ground) -> Set<(Int, Int)> {
  var touched = Set<(Int, Int)>()
  loop {
    known = touched.size
    for row in 0..patch_cells {
      for column in 0..patch_cells {
        around = [
          (column, row),
          (column - 1, row),
          (column + 1, row),
          (column, row - 1),
          (column, row + 1),
        ]
        for (x, y) in around {
          spreads = touched.has((x, y)) and after.ink(x, y) == after.ink(column, row)
          if spreads or before.ink(x, y) != after.ink(x, y) { touched.add((column, row)) }
        }
      }
    }

    if touched.size == known { return touched }
  }
}

// It's proved that no other shape is wiped. This is after a touched one that's left.
test "on mottled paint, just the touched shapes are wiped" (seed: u32) {
  var rng = random.new(seed), before = Ground(square_sheet)
  for row in 0..patch_cells {
    for column in 0..patch_cells { before.paint(column, row, [bare, 1, 1, 1, 2][rng.below(5)]) }
  }

  var after = copy before
  for _ in 0..2 {
    after.paint(rng.below(patch_cells), rng.below(patch_cells), rng.below(3))
  }

  var expected = copy after
  for (column, row) in plainly_touched(before, after) { expected.paint(column, row, bare) }
  expect untouched_paint(before, after) == expected
}
