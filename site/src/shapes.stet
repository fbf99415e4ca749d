// A shape is a patch of one paint, whose cells are joined side to side.
import ./ground { Ground, Ink, bare }

// Some cells of one row. It takes in its left cell, but not its right.
data Span { row: Int, left: Int, right: Int }

// Gives another ink to the whole shape that a cell is in. It paints a row's run at a time, and
// notes the cells above and below that, to be looked at later.
pub fn flood(edit ground: Ground, column: Int, row: Int, ink: Ink) {
  require ground.ink(column, row) != bare, ground.ink(column, row) != ink

  was = ground.ink(column, row)
  var pending: List<Span> = [Span { row, left: column, right: column + 1 }]
  while pending.pop() is some(span) {
    for x in span.left..span.right {
      if ground.ink(x, span.row) != was { continue }
      run = run_through(ground, x, span.row)
      for at in run.left..run.right { ground.paint(at, run.row, ink) }
      pending.push(Span { ..run, row: run.row - 1 })
      pending.push(Span { ..run, row: run.row + 1 })
    }
  }
}

// As far as a painted cell's ink goes along its row, both ways.
fn run_through(ground: Ground, column: Int, row: Int) -> Span {
  ink = ground.ink(column, row)
  var left = column, right = column + 1
  while ground.ink(left - 1, row) == ink { left -= 1 }
  while ground.ink(right, row) == ink { right += 1 }
  Span { row, left, right }
}
