// A shape is a patch of one paint, whose cells are joined side to side.
import ./ground { Ground, Ink, bare, ink_of }

// Unlike an Int, this has no limit.
pub spec data Walk { steps: Int }

// Whether the cell at (x, y) is in the same shape as the one at (column, row).
pub spec fn is_joined(ground: Ground, column: Int, row: Int, x: Int, y: Int) -> Bool {
  opaque

  any walk: Walk { leads_to(ground, column, row, x, y, walk.steps) }
}

// Whether a walk of at most this many steps, all on one ink, leads from (x, y) to (column, row).
pub spec fn leads_to(ground: Ground, column: Int, row: Int, x: Int, y: Int, steps: Int) -> Bool {
  decreases max(steps, 0)

  if ink_of(ground, x, y) != ink_of(ground, column, row) { return false }
  if x == column and y == row { return true }
  if steps <= 0 { return false }
  leads_to(ground, column, row, x - 1, y, steps - 1)
    or leads_to(ground, column, row, x + 1, y, steps - 1)
    or leads_to(ground, column, row, x, y - 1, steps - 1)
    or leads_to(ground, column, row, x, y + 1, steps - 1)
}

// Some cells of one row. It takes in its left cell, but not its right.
data Span { row: Int, left: Int, right: Int }

// Gives another ink to the whole shape that a cell is in. It paints a row's run at a time, and
// notes the cells above and below that, to be looked at later.
pub fn flood(edit ground: Ground, column: Int, row: Int, ink: Ink) {
  require ground.ink(column, row) != bare, ground.ink(column, row) != ink
  spec before = old ground
  claim ground.area == before.area
  claim every x: Int {
    every y: Int {
      ink_of(ground, x, y)
        == if is_joined(before, column, row, x, y) { ink } else { ink_of(before, x, y) }
    }
  }

  was = ground.ink(column, row)
  var pending: List<Span> = [Span { row, left: column, right: column + 1 }]
  while pending.pop() is some(span) {
    invariant every it in pending { borders_shape(before, column, row, it) }

    for at in span.left..span.right {
      invariant ground.area == before.area and changes_only_shape(before, ground, column, row, ink)

      // Every cell that's due is still to be looked at, so in the end none is left.
      invariant every x: Int {
        every y: Int {
          if is_due(before, ground, column, row, x, y) {
            (y == span.row and at <= x < span.right) or any it in pending { is_in_span(it, x, y) }
          }
        }
      }

      if ground.ink(at, span.row) != was { continue }
      run = run_through(ground, at, span.row)
      prove ink_of(ground, at, span.row) == was
      proof run_is_joined(before, column, row, run, at)
      paint_span(edit ground, run, ink)
      pending.push(Span { ..run, row: run.row - 1 })
      pending.push(Span { ..run, row: run.row + 1 })
    }
  }

  prove every x: Int {
    every y: Int {
      every walk: Walk {
        if leads_to(before, column, row, x, y, walk.steps) { ink_of(ground, x, y) != was }
      }
    }
  } by {
    flood_follows_walk(before, ground, column, row, x, y, walk.steps)
  }
}

// As far as a painted cell's ink goes along its row, both ways.
fn run_through(ground: Ground, column: Int, row: Int) -> Span {
  proved require ink_of(ground, column, row) != bare
  spec own = ink_of(ground, column, row)
  claim result.row == row and result.left <= column < result.right
  claim every x in result.left..result.right { ink_of(ground, x, row) == own }
  claim ink_of(ground, result.left - 1, row) != own and ink_of(ground, result.right, row) != own

  ink = ground.ink(column, row)
  var left = column, right = column + 1
  while ground.ink(left - 1, row) == ink { left -= 1 }
  while ground.ink(right, row) == ink { right += 1 }
  Span { row, left, right }
}

fn paint_span(edit ground: Ground, span: Span, ink: Ink) {
  proved require every x in span.left..span.right { ink_of(ground, x, span.row) != bare }
  claim ground.area == old ground.area
  claim every x: Int {
    every y: Int {
      ink_of(ground, x, y) == if is_in_span(span, x, y) { ink } else { ink_of(old ground, x, y) }
    }
  }

  for column in span.left..span.right { ground.paint(column, span.row, ink) }
}

spec fn is_in_span(span: Span, x: Int, y: Int) -> Bool {
  y == span.row and span.left <= x < span.right
}

spec fn changes_only_shape(before: Ground, now: Ground, column: Int, row: Int, ink: Int) -> Bool {
  every x: Int {
    every y: Int {
      ink_of(now, x, y) == ink_of(before, x, y)
        or (ink_of(now, x, y) == ink
          and ink_of(before, x, y) == ink_of(before, column, row)
          and is_joined(before, column, row, x, y))
    }
  }
}

// Whether each of the span's cells that has the shape's ink is in the shape.
spec fn borders_shape(ground: Ground, column: Int, row: Int, span: Span) -> Bool {
  every x in span.left..span.right {
    if ink_of(ground, x, span.row) == ink_of(ground, column, row) {
      is_joined(ground, column, row, x, span.row)
    }
  }
}

// The cell still has the shape's ink, though the flood began on it, or has changed one beside it.
spec fn is_due(before: Ground, now: Ground, column: Int, row: Int, x: Int, y: Int) -> Bool {
  ink_of(now, x, y) == ink_of(before, column, row)
    and ((x == column and y == row)
      or ink_of(now, x - 1, y) != ink_of(before, x - 1, y)
      or ink_of(now, x + 1, y) != ink_of(before, x + 1, y)
      or ink_of(now, x, y - 1) != ink_of(before, x, y - 1)
      or ink_of(now, x, y + 1) != ink_of(before, x, y + 1))
}

// Once no cell is due, none that a walk leads from is left with the shape's ink.
proof fn flood_follows_walk(
  before: Ground,
  now: Ground,
  column: Int,
  row: Int,
  x: Int,
  y: Int,
  steps: Int,
) {
  require ink_of(before, column, row) != bare
  require every i: Int {
    every j: Int { not is_due(before, now, column, row, i, j) }
  }

  claim if leads_to(before, column, row, x, y, steps) {
    ink_of(now, x, y) != ink_of(before, column, row)
  }

  decreases max(steps, 0)

  if steps > 0 {
    flood_follows_walk(before, now, column, row, x - 1, y, steps - 1)
    flood_follows_walk(before, now, column, row, x + 1, y, steps - 1)
    flood_follows_walk(before, now, column, row, x, y - 1, steps - 1)
    flood_follows_walk(before, now, column, row, x, y + 1, steps - 1)
  }
}

// A run that has one cell in the shape is all in it, and so the cells above and below border it.
proof fn run_is_joined(ground: Ground, column: Int, row: Int, run: Span, at: Int) {
  require run.left <= at < run.right, is_joined(ground, column, row, at, run.row)
  require every x in run.left..run.right {
    ink_of(ground, x, run.row) == ink_of(ground, column, row)
  }

  claim every x in run.left..run.right {
    every y in run.row - 1..=run.row + 1 {
      if ink_of(ground, x, y) == ink_of(ground, column, row) {
        is_joined(ground, column, row, x, y)
      }
    }
  } by {
    joins_along_run(ground, column, row, run, at, x)
    joins_beside(ground, column, row, x, run.row, x, y)
  }
}

proof fn joins_along_run(ground: Ground, column: Int, row: Int, run: Span, from: Int, to: Int) {
  require run.left <= from < run.right,
    run.left <= to < run.right,
    is_joined(ground, column, row, from, run.row)
  require every x in run.left..run.right {
    ink_of(ground, x, run.row) == ink_of(ground, column, row)
  }

  claim is_joined(ground, column, row, to, run.row)
  decreases (to - from).abs()

  if from != to {
    next = if from < to { from + 1 } else { from - 1 }
    joins_beside(ground, column, row, from, run.row, next, run.row)
    joins_along_run(ground, column, row, run, next, to)
  }
}

// A shape takes in each cell of its ink that's beside one of its own.
proof fn joins_beside(ground: Ground, column: Int, row: Int, x: Int, y: Int, to_x: Int, to_y: Int) {
  require (x - to_x).abs() + (y - to_y).abs() <= 1, is_joined(ground, column, row, x, y)
  claim if ink_of(ground, to_x, to_y) == ink_of(ground, column, row) {
    is_joined(ground, column, row, to_x, to_y)
  }

  if ink_of(ground, to_x, to_y) == ink_of(ground, column, row) {
    prove every walk: Walk {
      if leads_to(ground, column, row, x, y, walk.steps) {
        is_joined(ground, column, row, to_x, to_y)
      }
    } by {
      longer = Walk { steps: max(walk.steps, 0) + 1 }
      prove (x == to_x and y == to_y) or leads_to(ground, column, row, to_x, to_y, longer.steps)
    }
  }
}
