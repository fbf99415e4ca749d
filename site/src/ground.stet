// The paint on the sheet, and what a circle finds beneath it.
import ./circle { Circle, cell_ticks, holds, sheet_cells, sheet_ticks, squares_grow }
import ./overlap { distance_to_cell, reaches_into }

pub const pot_count = 8
pub const bare = 0

// Paint is known by the number of the pot that it came from. A cell has paint, or is bare.
pub type Pot = Int where 1 <= it <= pot_count
pub type Ink = Int where bare <= it <= pot_count

pub type Ground { cells: List<u8> }
  claim @cells.size == sheet_cells * sheet_cells
  claim every cell in @cells { cell <= pot_count }

pub fn Ground.new() -> Ground {
  Ground { cells: List.filled(sheet_cells * sheet_cells, u8(bare)) }
}

fn is_on_sheet(column: Int, row: Int) -> Bool {
  0 <= column < sheet_cells and 0 <= row < sheet_cells
}

// All that lies beyond the sheet is bare.
pub fn Ground.ink(self, column: Int, row: Int) -> Ink {
  if is_on_sheet(column, row) { @cells[row * sheet_cells + column] } else { bare }
}

pub fn Ground.paint(edit self, column: Int, row: Int, ink: Ink) {
  if is_on_sheet(column, row) { @cells[row * sheet_cells + column] = u8(ink) }
}

pub fn Ground.painted_cells(self) -> Size { @cells.count(cell => cell != bare) }

// The ink at a point that's given in ticks.
spec fn ink_at(ground: Ground, x: Int, y: Int) -> Int {
  if 0 <= x < sheet_ticks and 0 <= y < sheet_ticks {
    ground.cells[y / cell_ticks * sheet_cells + x / cell_ticks]
  } else {
    bare
  }
}

pub spec fn is_on_paint(ground: Ground, circle: Circle) -> Bool {
  every x: Int {
    every y: Int {
      if holds(circle, x, y) { ink_at(ground, x, y) != bare }
    }
  }
}

// Whether the circle stays on the paint. It may touch a bare cell, but not reach into one.
pub fn Ground.supports(self, circle: Circle) -> Bool {
  claim if result { is_on_paint(self, circle) }

  Circle { x, y, radius } = circle
  if min(x, y) < radius or max(x, y) + radius > sheet_ticks { return false }

  (top, bottom) = ((y - radius) / cell_ticks, (y + radius) / cell_ticks + 1)
  (left, right) = ((x - radius) / cell_ticks, (x + radius) / cell_ticks + 1)
  for row in top..bottom {
    invariant every above in top..row {
      every column in left..right { not @spills_into(circle, column, above) }
    }

    for column in left..right {
      if @spills_into(circle, column, row) { return false }
    }
  }

  prove every at_x: Int {
    every at_y: Int {
      if holds(circle, at_x, at_y) { ink_at(self, at_x, at_y) != bare }
    }
  } by {
    reaches_the_cell_of_each_point(circle, at_x, at_y)
  }

  true
}

fn Ground.spills_into(self, circle: Circle, column: Int, row: Int) -> Bool {
  @ink(column, row) == bare and reaches_into(circle, column, row)
}

proof fn reaches_the_cell_of_each_point(circle: Circle, x: Int, y: Int) {
  claim if holds(circle, x, y) {
    (x - circle.x).abs() < circle.radius and (y - circle.y).abs() < circle.radius
  }

  claim if holds(circle, x, y) and 0 <= x < sheet_ticks and 0 <= y < sheet_ticks {
    reaches_into(circle, x / cell_ticks, y / cell_ticks)
  }

  // On each axis, the point is within the radius, and is no nearer than its cell's nearest part.
  if (x - circle.x).abs() >= circle.radius { squares_grow(circle.radius, x - circle.x) }
  if (y - circle.y).abs() >= circle.radius { squares_grow(circle.radius, y - circle.y) }
  if 0 <= x < sheet_ticks and 0 <= y < sheet_ticks {
    squares_grow(distance_to_cell(circle.x, x / cell_ticks), x - circle.x)
    squares_grow(distance_to_cell(circle.y, y / cell_ticks), y - circle.y)
  }
}
