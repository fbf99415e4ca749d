// A place on the sheet, or a step across it, in cells. y points down.
pub data Point { x: F64, y: F64 }
pub Point is vector

pub fn Point.dot(self, other: Point) -> F64 { @x * other.x + @y * other.y }
pub fn Point.length(self) -> F64 { @dot(self).sqrt() }
pub fn Point.angle(self) -> F64 { @y.atan2(@x) }

// The step of length 1 at this angle.
pub fn heading(angle: F64) -> Point { Point { x: angle.cos(), y: angle.sin() } }

pub fn middle_of_cell(column: Int, row: Int) -> Point {
  Point { x: F64(column) + 0.5, y: F64(row) + 0.5 }
}
