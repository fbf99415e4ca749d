// Which shapes a mark has disturbed. A shape is a connected patch of one color.
import ./circle { Circle, cell_ticks, sheet_cells }
import ./ground { Ground, bare }

// The circles that can stay when the ground changes. They're the ones whose shapes are as they
// were, and don't touch anything that has changed.
pub fn undisturbed(circles: [Circle], before: Ground, after: Ground) -> List<Circle> {
  var rest = copy after
  for row in 0..sheet_cells {
    for column in 0..sheet_cells {
      if before.ink(column, row) == after.ink(column, row) { continue }
      wipe_shape(edit rest, column, row)
      for (across, down) in sides { wipe_shape(edit rest, column + across, row + down) }
    }
  }

  circles.filter(circle => {
    rest.ink(circle.x / cell_ticks, circle.y / cell_ticks) != bare and after.supports(circle)
  })
}

const sides = [(-1, 0), (1, 0), (0, -1), (0, 1)]

// A flood fill that clears a row's run at a time, and notes where runs begin above and below it.
fn wipe_shape(edit ground: Ground, column: Int, row: Int) {
  ink = ground.ink(column, row)
  if ink == bare { return }

  var pending: List<(Int, Int)> = [(column, row)]
  while pending.pop() is some((start, y)) {
    if ground.ink(start, y) != ink { continue }
    var left = start, right = start + 1
    while ground.ink(left - 1, y) == ink { left -= 1 }
    while ground.ink(right, y) == ink { right += 1 }
    for x in left..right { ground.paint(x, y, bare) }

    for next in [y - 1, y + 1] {
      for x in left..right {
        begins_run = x == left or ground.ink(x - 1, next) != ink
        if begins_run and ground.ink(x, next) == ink { pending.push((x, next)) }
      }
    }
  }
}
