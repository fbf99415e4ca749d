// Which shapes a mark has touched.
import ./area { least_edge, most_edge }
import ./ground { Ground, bare, ink_of }
import ./shapes { Walk, flood, leads_to }

// Whether a cell's shape has changed, or borders on anything that has.
pub spec fn is_touched(before: Ground, after: Ground, column: Int, row: Int) -> Bool {
  opaque

  any walk: Walk {
    leads_to_change(before, after, ink_of(after, column, row), column, row, walk.steps)
  }
}

// Whether a walk of this many steps, each from a cell of this ink, can end on a changed cell.
spec fn leads_to_change(
  before: Ground,
  after: Ground,
  ink: Int,
  x: Int,
  y: Int,
  steps: Int,
) -> Bool {
  decreases max(steps, 0)

  if ink_of(before, x, y) != ink_of(after, x, y) { return true }
  if steps <= 0 or ink_of(after, x, y) != ink { return false }
  leads_to_change(before, after, ink, x - 1, y, steps - 1)
    or leads_to_change(before, after, ink, x + 1, y, steps - 1)
    or leads_to_change(before, after, ink, x, y - 1, steps - 1)
    or leads_to_change(before, after, ink, x, y + 1, steps - 1)
}

// Whether `rest` is the new ground, but for some cells of touched shapes, which are bare.
pub spec fn lacks_only_touched(rest: Ground, before: Ground, after: Ground) -> Bool {
  every column in least_edge..most_edge {
    every row in least_edge..most_edge {
      rest.ink(column, row) == after.ink(column, row)
        or (rest.ink(column, row) == bare and is_touched(before, after, column, row))
    }
  }
}

// The new ground, with the shapes that the change has touched wiped off it.
pub fn untouched_paint(before: Ground, after: Ground) -> Ground {
  claim lacks_only_touched(result, before, after)

  var rest = copy after
  either = before.area.joined(after.area)
  for row in either.top..either.bottom {
    for column in either.left..either.right {
      if before.ink(column, row) == after.ink(column, row) { continue }
      for (across, down) in itself_and_sides {
        proof touch_spreads(before, after, column, row, column + across, row + down)
        wipe_shape(edit rest, column + across, row + down, before, after)
      }
    }
  }

  rest
}

const itself_and_sides = [(0, 0), (-1, 0), (1, 0), (0, -1), (0, 1)]

// Only its proof reads `before` and `after`.
fn wipe_shape(edit rest: Ground, column: Int, row: Int, before: Ground, after: Ground) {
  proved require lacks_only_touched(rest, before, after), is_touched(before, after, column, row)
  claim lacks_only_touched(rest, before, after)

  if rest.ink(column, row) == bare { return }

  prove every x: Int {
    every y: Int {
      every walk: Walk {
        if leads_to(rest, column, row, x, y, walk.steps) { is_touched(before, after, x, y) }
      }
    }
  } by {
    touch_follows_walk(rest, before, after, column, row, x, y, walk.steps)
  }

  flood(edit rest, column, row, bare)
}

// A walk on the paint that's left is a walk on the new ground too.
proof fn touch_follows_walk(
  rest: Ground,
  before: Ground,
  after: Ground,
  column: Int,
  row: Int,
  x: Int,
  y: Int,
  steps: Int,
) {
  require lacks_only_touched(rest, before, after), is_touched(before, after, column, row)
  require ink_of(rest, column, row) != bare
  claim if leads_to(rest, column, row, x, y, steps) { is_touched(before, after, x, y) }
  decreases max(steps, 0)

  if steps > 0 and leads_to(rest, column, row, x, y, steps) {
    (next_x, next_y) = if leads_to(rest, column, row, x - 1, y, steps - 1) {
      (x - 1, y)
    } else if leads_to(rest, column, row, x + 1, y, steps - 1) {
      (x + 1, y)
    } else if leads_to(rest, column, row, x, y - 1, steps - 1) {
      (x, y - 1)
    } else {
      (x, y + 1)
    }

    touch_follows_walk(rest, before, after, column, row, next_x, next_y, steps - 1)
    touch_spreads(before, after, next_x, next_y, x, y)
  }
}

// A change touches the cells beside it, and a touch spreads from a cell to the rest of its shape.
proof fn touch_spreads(before: Ground, after: Ground, x: Int, y: Int, column: Int, row: Int) {
  require (x - column).abs() + (y - row).abs() <= 1

  spec ink = ink_of(after, column, row)
  claim if before.ink(x, y) != after.ink(x, y) { is_touched(before, after, column, row) } by {
    prove leads_to_change(before, after, ink, x, y, 0)
    prove leads_to_change(before, after, ink, column, row, Walk { steps: 1 }.steps)
  }

  claim if is_touched(before, after, x, y) and after.ink(x, y) == ink {
    is_touched(before, after, column, row)
  } by {
    prove every walk: Walk {
      if leads_to_change(before, after, ink, x, y, walk.steps) {
        is_touched(before, after, column, row)
      }
    } by {
      longer = Walk { steps: max(walk.steps, 0) + 1 }
      prove (x == column and y == row)
        or leads_to_change(before, after, ink, column, row, longer.steps)
    }
  }
}
