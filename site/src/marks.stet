// How a gesture becomes paint. A cell is painted if its middle is inside the mark.
import ./area { Edge }
import ./ground { Ground, Ink }
import ./point { Point, middle_of_cell }

// A stroke follows its path with a round brush. A shape fills what its path encloses.
pub type Style = stroke(width: F64) | shape
pub data Mark { style: Style, ink: Ink, path: List<Point> }

pub fn Mark.apply_to(self, edit ground: Ground) {
  claim ground.area == old ground.area

  match @style {
    :stroke(width) => for i, to in @path {
      brush_line(edit ground, @path[max(i - 1, 0)], to, width / 2.0, @ink)
    }
    :shape => fill_shape(edit ground, @path, @ink)
  }
}

// The first of the ground's columns whose middle is at or past this position.
fn column_from(ground: Ground, x: F64) -> Edge {
  (x - 0.5).ceil().to_int_clamped(ground.area.left, ground.area.right)
}

fn row_from(ground: Ground, y: F64) -> Edge {
  (y - 0.5).ceil().to_int_clamped(ground.area.top, ground.area.bottom)
}

fn brush_line(edit ground: Ground, from: Point, to: Point, radius: F64, ink: Ink) {
  (left, right) = (min(from.x, to.x) - radius, max(from.x, to.x) + radius)
  (top, bottom) = (min(from.y, to.y) - radius, max(from.y, to.y) + radius)
  for row in row_from(ground, top)..row_from(ground, bottom) {
    for column in column_from(ground, left)..column_from(ground, right) {
      if distance_to_line(middle_of_cell(column, row), from, to) < radius {
        ground.paint(column, row, ink)
      }
    }
  }
}

fn distance_to_line(point: Point, from: Point, to: Point) -> F64 {
  (offset, line) = (point - from, to - from)
  along = if from == to { 0.0 } else { (offset.dot(line) / line.dot(line)).clamp(0.0, 1.0) }
  (offset - line * along).length()
}

// This fills by the nonzero rule, as SVG does, so an outline that laps itself leaves no hole.
fn fill_shape(edit ground: Ground, outline: [Point], ink: Ink) {
  for row in ground.area.top..ground.area.bottom {
    var winding = 0, last_x = 0.0
    for (x, direction) in crossings(outline, F64(row) + 0.5) {
      if winding != 0 {
        for column in column_from(ground, last_x)..column_from(ground, x) {
          ground.paint(column, row, ink)
        }
      }

      winding += direction
      last_x = x
    }
  }
}

// Where a closed outline crosses a level line, from left to right, with 1 for down and -1 for up.
fn crossings(outline: [Point], y: F64) -> List<(F64, Int)> {
  var found = List<(F64, Int)>()
  for i, from in outline {
    to = outline[(i + 1) % outline.size]
    if (from.y <= y) == (to.y <= y) { continue }
    x = from.x + (to.x - from.x) * (y - from.y) / (to.y - from.y)
    found.push((x, if from.y <= y { 1 } else { -1 }))
  }

  found.sort_with((a, b) => a.0 < b.0)
  found
}
