// Which shapes a mark has touched. A shape is a connected patch of one color.
import ./area { least_edge, most_edge }
import ./ground { Ground, bare, ink_of }

// Whether a cell's shape has changed, or borders on anything that has.
pub spec fn is_touched(before: Ground, after: Ground, column: Int, row: Int) -> Bool {
  opaque

  any walk: Walk {
    leads_to_change(before, after, ink_of(after, column, row), column, row, walk.steps)
  }
}

// Unlike an Int, this has no limit.
spec data Walk { steps: Int }

// Whether a walk of this many steps, each from a cell of this ink, can end on a changed cell.
spec fn leads_to_change(
  before: Ground,
  after: Ground,
  ink: Int,
  x: Int,
  y: Int,
  steps: Int,
) -> Bool {
  decreases max(steps, 0)

  if ink_of(before, x, y) != ink_of(after, x, y) { return true }
  if steps <= 0 or ink_of(after, x, y) != ink { return false }
  leads_to_change(before, after, ink, x - 1, y, steps - 1)
    or leads_to_change(before, after, ink, x + 1, y, steps - 1)
    or leads_to_change(before, after, ink, x, y - 1, steps - 1)
    or leads_to_change(before, after, ink, x, y + 1, steps - 1)
}

// Whether `rest` is the new ground, but for some cells of touched shapes, which are bare.
pub spec fn lacks_only_touched(rest: Ground, before: Ground, after: Ground) -> Bool {
  every column in least_edge..most_edge {
    every row in least_edge..most_edge {
      rest.ink(column, row) == after.ink(column, row)
        or (rest.ink(column, row) == bare and is_touched(before, after, column, row))
    }
  }
}

// The new ground, with the shapes that the change has touched wiped off it.
pub fn untouched_paint(before: Ground, after: Ground) -> Ground {
  claim lacks_only_touched(result, before, after)

  var rest = copy after
  either = before.area.joined(after.area)
  for row in either.top..either.bottom {
    for column in either.left..either.right {
      if before.ink(column, row) == after.ink(column, row) { continue }
      for (across, down) in itself_and_sides {
        proof touch_spreads(before, after, column, row, column + across, row + down)
        wipe_shape(edit rest, column + across, row + down, before, after)
      }
    }
  }

  rest
}

const itself_and_sides = [(0, 0), (-1, 0), (1, 0), (0, -1), (0, 1)]

// A flood fill that clears a row's run at a time, and notes where runs begin above and below it.
// Only its proof reads `before` and `after`.
fn wipe_shape(edit rest: Ground, column: Int, row: Int, before: Ground, after: Ground) {
  proved require lacks_only_touched(rest, before, after), is_touched(before, after, column, row)
  claim lacks_only_touched(rest, before, after)

  ink = rest.ink(column, row)
  if ink == bare { return }

  var pending: List<(Int, Int)> = [(column, row)]
  while pending.pop() is some((start, y)) {
    invariant lacks_only_touched(rest, before, after)
    invariant every cell in pending { is_touched(before, after, cell.0, cell.1) }

    if rest.ink(start, y) != ink { continue }
    var left = start, right = start + 1
    while rest.ink(left - 1, y) == ink {
      invariant left <= start
        and every x in left..right { after.ink(x, y) == ink and is_touched(before, after, x, y) }

      proof touch_spreads(before, after, left, y, left - 1, y)
      left -= 1
    }

    while rest.ink(right, y) == ink {
      invariant right > start
        and every x in left..right { after.ink(x, y) == ink and is_touched(before, after, x, y) }

      proof touch_spreads(before, after, right - 1, y, right, y)
      right += 1
    }

    for x in left..right { rest.paint(x, y, bare) }

    for next in [y - 1, y + 1] {
      for x in left..right {
        proof touch_spreads(before, after, x, y, x, next)
        begins_run = x == left or rest.ink(x - 1, next) != ink
        if begins_run and rest.ink(x, next) == ink { pending.push((x, next)) }
      }
    }
  }
}

// A change touches the cells beside it, and a touch spreads from a cell to the rest of its shape.
proof fn touch_spreads(before: Ground, after: Ground, x: Int, y: Int, column: Int, row: Int) {
  require (x - column).abs() + (y - row).abs() <= 1

  spec ink = ink_of(after, column, row)
  claim if before.ink(x, y) != after.ink(x, y) { is_touched(before, after, column, row) } by {
    prove leads_to_change(before, after, ink, x, y, 0)
    prove leads_to_change(before, after, ink, column, row, Walk { steps: 1 }.steps)
  }

  claim if is_touched(before, after, x, y) and after.ink(x, y) == ink {
    is_touched(before, after, column, row)
  } by {
    prove every walk: Walk {
      if leads_to_change(before, after, ink, x, y, walk.steps) {
        is_touched(before, after, column, row)
      }
    } by {
      longer = Walk { steps: max(walk.steps, 0) + 1 }
      prove (x == column and y == row)
        or leads_to_change(before, after, ink, column, row, longer.steps)
    }
  }
}
