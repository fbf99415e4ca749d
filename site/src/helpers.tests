// Grounds and circles for the tests. Their sizes are given in cells.
import ./circle { Circle, cell_ticks }
import ./ground { Ground, Ink }

pub fn circle_at(x: Int, y: Int, radius: Int) -> Circle {
  Circle { x: x * cell_ticks, y: y * cell_ticks, radius: radius * cell_ticks }
}

pub fn paint_box(edit ground: Ground, left: Int, top: Int, right: Int, bottom: Int, ink: Ink) {
  for row in top..bottom {
    for column in left..right { ground.paint(column, row, ink) }
  }
}

pub fn box(left: Int, top: Int, right: Int, bottom: Int) -> Ground {
  var ground = Ground()
  paint_box(edit ground, left, top, right, bottom, 1)
  ground
}
