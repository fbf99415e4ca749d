// How a circle lies over one cell of the sheet. Areas are in square ticks.
import ./area { least_edge, most_edge }
import ./circle { Circle, Coordinate, cell_ticks, squares_grow }

// A row or a column, on some sheet or just past it. In a browser, a bounded number is quicker.
pub type Place = Int where least_edge - 1 <= it <= most_edge

pub const cell_area = cell_ticks * cell_ticks

// Whether the middle of a square tick is inside the circle. Lengths are doubled to keep them whole.
spec fn has_tick(circle: Circle, x: Int, y: Int) -> Bool {
  (across, down) = (2 * (x - circle.x) + 1, 2 * (y - circle.y) + 1)
  across * across + down * down < 4 * circle.radius * circle.radius
}

// How many of a cell's square ticks the circle has.
pub spec fn overlap(circle: Circle, column: Int, row: Int) -> Int {
  range_list(row * cell_ticks, (row + 1) * cell_ticks).sum(y => overlap_of_line(circle, column, y))
}

spec fn overlap_of_line(circle: Circle, column: Int, y: Int) -> Int {
  range_list(column * cell_ticks, (column + 1) * cell_ticks).count(x => has_tick(circle, x, y))
}

pub fn count_overlap(circle: Circle, column: Place, row: Place) -> Int {
  claim result == overlap(circle, column, row)

  (left, top) = (column * cell_ticks, row * cell_ticks)
  var area = 0
  for y in top..top + cell_ticks {
    half = half_chord(circle, y)
    (from, to) = (max(circle.x - half, left), circle.x + half)
    area += max(0, min(to, left + cell_ticks) - from)

    // The line's ticks that are in the circle make one run.
    prove every end in left..left + cell_ticks + 1 {
      range_list(left, end).count(x => has_tick(circle, x, y)) == max(0, min(to, end) - from)
    }
  }

  area
}

// How many ticks of one line the circle has on each side of its center.
fn half_chord(circle: Circle, y: Int) -> Int {
  claim every x: Int { has_tick(circle, x, y) == (-result <= x - circle.x < result) }

  down = 2 * (y - circle.y) + 1
  room = 4 * circle.radius * circle.radius - down * down
  if room <= 0 { return 0 }

  reach = (room - 1).isqrt()
  prove every x: Int {
    has_tick(circle, x, y) == ((2 * (x - circle.x) + 1).abs() <= reach)
  }

  (reach + 1) / 2
}

// A circle that only touches a cell doesn't reach into it.
pub fn reaches_into(circle: Circle, column: Place, row: Place) -> Bool {
  (across, down) = (distance_to_cell(circle.x, column), distance_to_cell(circle.y, row))
  across * across + down * down < circle.radius * circle.radius
}

pub fn covers_cell(circle: Circle, column: Place, row: Place) -> Bool {
  (across, down) = (distance_past_cell(circle.x, column), distance_past_cell(circle.y, row))
  across * across + down * down < circle.radius * circle.radius
}

// How far it is along one axis from `at` to the nearest part of a cell.
pub fn distance_to_cell(at: Coordinate, cell: Place) -> Int {
  max(0, max(cell * cell_ticks - at, at - (cell + 1) * cell_ticks))
}

// The same, to its farthest part.
fn distance_past_cell(at: Coordinate, cell: Place) -> Int {
  max(at - cell * cell_ticks, (cell + 1) * cell_ticks - at)
}

// Only the cells on a circle's rim have to be counted tick by tick.
pub proof fn overlap_off_the_rim(circle: Circle, column: Place, row: Place) {
  claim 0 <= overlap(circle, column, row) <= cell_area
  claim if covers_cell(circle, column, row) { overlap(circle, column, row) == cell_area }
  claim if not reaches_into(circle, column, row) { overlap(circle, column, row) == 0 }

  least = if covers_cell(circle, column, row) { cell_ticks } else { 0 }
  most = if reaches_into(circle, column, row) { cell_ticks } else { 0 }
  lines = range_list(row * cell_ticks, (row + 1) * cell_ticks)
  prove every y in lines { least <= overlap_of_line(circle, column, y) <= most } by {
    prove every x in column * cell_ticks..(column + 1) * cell_ticks {
      (if covers_cell(circle, column, row) { has_tick(circle, x, y) })
        and (if has_tick(circle, x, y) { reaches_into(circle, column, row) })
    } by {
      tick_lies_within_cell(circle.x, column, x)
      tick_lies_within_cell(circle.y, row, y)
    }
  }
}

// Along one axis, a tick's middle is between its cell's nearest part and its farthest.
proof fn tick_lies_within_cell(at: Coordinate, cell: Place, tick: Int) {
  require cell * cell_ticks <= tick < (cell + 1) * cell_ticks

  spec (near, far) = (distance_to_cell(at, cell), distance_past_cell(at, cell))
  spec middle = 2 * (tick - at) + 1
  claim 4 * near * near <= middle * middle <= 4 * far * far

  // The middle is no nearer than the one, and no farther than the other.
  squares_grow(2 * near, middle)
  squares_grow(middle, 2 * far)
}

// A circle has nothing of the cells outside the square around it.
pub proof fn overlap_beyond_reach(circle: Circle, column: Place, row: Place) {
  spec distance = max(distance_to_cell(circle.x, column), distance_to_cell(circle.y, row))
  claim if distance >= circle.radius { overlap(circle, column, row) == 0 }

  overlap_off_the_rim(circle, column, row)
  if distance >= circle.radius { squares_grow(circle.radius, distance) }
}
