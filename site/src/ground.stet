// The paint on the sheet, and what a circle finds beneath it.
import ./area { Area, Edge, least_edge, most_edge }
import ./circle { Circle, cell_of, cell_ticks, holds, least_tick, most_tick, squares_grow }
import ./overlap { Place, distance_to_cell, reaches_into }

pub const pot_count = 8
pub const bare = 0

// Paint is known by the number of the pot that it came from. A cell has paint, or is bare.
pub type Pot = Int where 1 <= it <= pot_count
pub type Ink = Int where bare <= it <= pot_count

// Only the cells of its area can have paint.
pub type Ground { pub readonly area: Area, cells: List<u8> }
  claim @cells.size == @area.width() * @area.height()
  claim every cell in @cells { cell <= pot_count }

pub fn Ground.new(area: Area) -> Ground {
  claim result.area == area

  Ground { area, cells: List.filled(area.width() * area.height(), u8(bare)) }
}

// A ground that has the given ink on each cell of its area.
pub fn Ground.traced(area: Area, ink_for: fn(Int, Int) -> Ink) -> Ground {
  claim result.area == area
  claim every x in area.left..area.right {
    every y in area.top..area.bottom { result.ink(x, y) == ink_for(x, y) }
  }

  var ground = Ground(area)
  for row in area.top..area.bottom {
    for column in area.left..area.right { ground.paint(column, row, ink_for(column, row)) }
  }

  ground
}

fn index_in(area: Area, column: Edge, row: Edge) -> Int {
  (row - area.top) * area.width() + column - area.left
}

pub fn Ground.ink(self, column: Int, row: Int) -> Ink {
  if @area.has(column, row) { @cells[index_in(@area, column, row)] } else { bare }
}

pub fn Ground.paint(edit self, column: Int, row: Int, ink: Ink) {
  claim @area == old @area
  claim every x in least_edge..most_edge {
    every y in least_edge..most_edge {
      @ink(x, y) == if x == column and y == row and @area.has(x, y) { ink } else { old @ink(x, y) }
    }
  }

  if @area.has(column, row) { @cells[index_in(@area, column, row)] = u8(ink) }
}

// A proof's numbers have no limit, so they can't always be passed to `ink`.
pub spec fn ink_of(ground: Ground, column: Int, row: Int) -> Int {
  opaque

  if least_edge <= column < most_edge and least_edge <= row < most_edge {
    ground.ink(column, row)
  } else {
    bare
  }
}

// Whether every cell has the same ink in both, whatever their areas are.
pub spec fn have_same_paint(a: Ground, b: Ground) -> Bool {
  every column: Int {
    every row: Int { ink_of(a, column, row) == ink_of(b, column, row) }
  }
}

pub fn Ground.has_same_paint_as(self, other: Ground) -> Bool {
  claim result == have_same_paint(self, other)

  either = @area.joined(other.area)
  for row in either.top..either.bottom {
    for column in either.left..either.right {
      if @ink(column, row) != other.ink(column, row) {
        prove ink_of(self, column, row) != ink_of(other, column, row)
        return false
      }
    }
  }

  true
}

pub fn Ground.has_center_of(self, circle: Circle) -> Bool {
  @ink(cell_of(circle.x), cell_of(circle.y)) != bare
}

pub fn Ground.painted_cells(self) -> Size { @cells.count(cell => cell != bare) }

pub spec fn is_painted_somewhere(ground: Ground) -> Bool {
  any column: Int {
    any row: Int { ink_of(ground, column, row) != bare }
  }
}

pub fn Ground.has_paint(self) -> Bool {
  claim result == (@painted_cells() > 0)
  claim result == is_painted_somewhere(self)

  prove every i in 0..@cells.size {
    if @cells[i] != bare { is_painted_somewhere(self) }
  } by {
    (column, row) = (@area.left + i % @area.width(), @area.top + i / @area.width())
    prove @area.has(column, row) and ink_of(self, column, row) == @cells[i]
  }

  @cells.any(cell => cell != bare)
}

// The ink on the square tick whose top left corner is at this point.
spec fn ink_at(ground: Ground, x: Int, y: Int) -> Int {
  if least_tick <= x < most_tick and least_tick <= y < most_tick {
    ground.ink(cell_of(x), cell_of(y))
  } else {
    bare
  }
}

// A point on the edge of a bare cell doesn't count as painted.
spec fn is_amid_paint(ground: Ground, x: Int, y: Int) -> Bool {
  ink_at(ground, x - 1, y - 1) != bare
    and ink_at(ground, x, y - 1) != bare
    and ink_at(ground, x - 1, y) != bare
    and ink_at(ground, x, y) != bare
}

// A cell's nearest point to a circle's center is on whole ticks, so no spill can hide between them.
pub spec fn is_on_paint(ground: Ground, circle: Circle) -> Bool {
  every x: Int {
    every y: Int {
      if holds(circle, x, y) { is_amid_paint(ground, x, y) }
    }
  }
}

// Whether the same cells have paint in both, whatever its color is.
pub spec fn have_same_outline(a: Ground, b: Ground) -> Bool {
  every column: Int {
    every row: Int {
      (ink_of(a, column, row) == bare) == (ink_of(b, column, row) == bare)
    }
  }
}

pub proof fn same_outline_supports_alike(a: Ground, b: Ground, circle: Circle) {
  require have_same_outline(a, b), is_on_paint(a, circle)
  claim is_on_paint(b, circle)

  prove every x: Int {
    every y: Int { (ink_at(a, x, y) == bare) == (ink_at(b, x, y) == bare) }
  } by {
    (column, row) = (x.floor_div(cell_ticks), y.floor_div(cell_ticks))
    prove (ink_of(a, column, row) == bare) == (ink_of(b, column, row) == bare)
  }
}

// The square around a circle that's on the paint is within the ground's area.
pub proof fn stays_in_area(ground: Ground, circle: Circle) {
  require is_on_paint(ground, circle)

  spec area = ground.area
  claim area.left * cell_ticks <= circle.x - circle.radius
    and circle.x + circle.radius <= area.right * cell_ticks
  claim area.top * cell_ticks <= circle.y - circle.radius
    and circle.y + circle.radius <= area.bottom * cell_ticks

  // These points are a tick inside the rim.
  (x, y, reach) = (circle.x, circle.y, circle.radius - 1)
  prove holds(circle, x - reach, y) and is_amid_paint(ground, x - reach, y)
  prove holds(circle, x + reach, y) and is_amid_paint(ground, x + reach, y)
  prove holds(circle, x, y - reach) and is_amid_paint(ground, x, y - reach)
  prove holds(circle, x, y + reach) and is_amid_paint(ground, x, y + reach)
}

// Whether the circle stays on the paint. It may touch a bare cell, but not reach into one.
pub fn Ground.supports(self, circle: Circle) -> Bool {
  claim result == is_on_paint(self, circle)

  Circle { x, y, radius } = circle
  if min(x, y) - radius < least_tick or max(x, y) + radius > most_tick {
    proof spills_off_every_sheet(self, circle)
    return false
  }

  (top, bottom) = (cell_of(y - radius), cell_of(y + radius) + 1)
  (left, right) = (cell_of(x - radius), cell_of(x + radius) + 1)
  for row in top..bottom {
    invariant every above in top..row {
      every column in left..right { not @spills_into(circle, column, above) }
    }

    for column in left..right {
      if @spills_into(circle, column, row) {
        proof spills_at_the_nearest_point(self, circle, column, row)
        return false
      }
    }
  }

  prove every at_x: Int {
    every at_y: Int {
      if holds(circle, at_x, at_y) { is_amid_paint(self, at_x, at_y) }
    }
  } by {
    reaches_the_cell_of_each_point(circle, at_x, at_y, at_x - 1, at_y - 1)
    reaches_the_cell_of_each_point(circle, at_x, at_y, at_x, at_y - 1)
    reaches_the_cell_of_each_point(circle, at_x, at_y, at_x - 1, at_y)
    reaches_the_cell_of_each_point(circle, at_x, at_y, at_x, at_y)
  }

  true
}

fn Ground.spills_into(self, circle: Circle, column: Place, row: Place) -> Bool {
  @ink(column, row) == bare and reaches_into(circle, column, row)
}

// The point (x, y) is a corner of the square tick at (left, top).
proof fn reaches_the_cell_of_each_point(circle: Circle, x: Int, y: Int, left: Int, top: Int) {
  require x - 1 <= left <= x, y - 1 <= top <= y

  spec is_on_a_cell = least_tick <= left < most_tick and least_tick <= top < most_tick
  claim if holds(circle, x, y) {
    (x - circle.x).abs() < circle.radius and (y - circle.y).abs() < circle.radius
  }

  claim if holds(circle, x, y) and is_on_a_cell {
    reaches_into(circle, cell_of(left), cell_of(top))
  }

  // Across, the point is within the radius.
  if (x - circle.x).abs() >= circle.radius { squares_grow(circle.radius, x - circle.x) }

  // So it is downward.
  if (y - circle.y).abs() >= circle.radius { squares_grow(circle.radius, y - circle.y) }

  // On each axis, it's no nearer than its cell's nearest part.
  if is_on_a_cell {
    squares_grow(distance_to_cell(circle.x, cell_of(left)), x - circle.x)
    squares_grow(distance_to_cell(circle.y, cell_of(top)), y - circle.y)
  }
}

proof fn spills_at_the_nearest_point(ground: Ground, circle: Circle, column: Place, row: Place) {
  require ground.spills_into(circle, column, row)
  claim not is_on_paint(ground, circle)

  x = circle.x.clamp(column * cell_ticks, (column + 1) * cell_ticks)
  y = circle.y.clamp(row * cell_ticks, (row + 1) * cell_ticks)
  prove holds(circle, x, y) and not is_amid_paint(ground, x, y)
}

// The cells just past the longest sheets' ends are bare too.
proof fn spills_off_every_sheet(ground: Ground, circle: Circle) {
  require min(circle.x, circle.y) - circle.radius < least_tick
    or max(circle.x, circle.y) + circle.radius > most_tick
  claim not is_on_paint(ground, circle)

  (column, row) = (cell_of(circle.x), cell_of(circle.y))
  if circle.x - circle.radius < least_tick {
    spills_at_the_nearest_point(ground, circle, least_edge - 1, row)
  } else if circle.y - circle.radius < least_tick {
    spills_at_the_nearest_point(ground, circle, column, least_edge - 1)
  } else if circle.x + circle.radius > most_tick {
    spills_at_the_nearest_point(ground, circle, most_edge, row)
  } else {
    spills_at_the_nearest_point(ground, circle, column, most_edge)
  }
}
