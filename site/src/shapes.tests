import random
import ./area { Area, square_sheet }
import ./helpers { box, paint_box }

test "a flood goes round a bend and a hole, but not across a corner or another paint" {
  var ground = box(0, 0, 30, 30)
  paint_box(edit ground, 10, 0, 20, 10, bare)
  paint_box(edit ground, 10, 15, 20, 25, 2)
  var expected = Ground.traced(square_sheet, (x, y) => [bare, 3, 2][ground.ink(x, y)])

  // One of these is an island in the hole, and the other meets the shape only at a corner.
  for (x, y) in [(15, 20), (30, 30)] {
    ground.paint(x, y, 1)
    expected.paint(x, y, 1)
  }

  flood(edit ground, 0, 0, 3)
  expect ground == expected
}

// The cells of a shape, found by spreading a step at a time.
fn plain_shape(ground: Ground, column: Int, row: Int) -> Set<(Int, Int)> {
  var shape = Set.of([(column, row)])
  loop {
    known = shape.size
    for y in ground.area.top..ground.area.bottom {
      for x in ground.area.left..ground.area.right {
        is_beside = [(x - 1, y), (x + 1, y), (x, y - 1), (x, y + 1)].any(cell => shape.has(cell))
        if is_beside and ground.ink(x, y) == ground.ink(column, row) { shape.add((x, y)) }
      }
    }

    if shape.size == known { return shape }
  }
}

test "on mottled paint, a flood changes just the one shape" (seed: u32, ink: Ink) {
  area = Area { left: -5, top: -7, right: 9, bottom: 5 }
  var rng = random.new(seed), ground = Ground(area)
  was = ink % 8 + 1
  for y in area.top..area.bottom {
    for x in area.left..area.right { ground.paint(x, y, [bare, ink, was, was, was][rng.below(5)]) }
  }

  (column, row) = (area.left + rng.below(area.width()), area.top + rng.below(area.height()))
  ground.paint(column, row, was)
  var expected = copy ground
  for (x, y) in plain_shape(ground, column, row) { expected.paint(x, y, ink) }
  flood(edit ground, column, row, ink)
  expect ground == expected
}
