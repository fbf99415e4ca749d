import math
import ./area { square_sheet }
import ./ground { bare }
import ./helpers { box }

fn marked(style: Style, path: [(Int, Int)]) -> Ground {
  var ground = Ground(square_sheet)
  points = path.map(((x, y)) => Point { x: F64(x), y: F64(y) })
  Mark { style, ink: 1, path: points }.apply_to(edit ground)
  ground
}

test "a dab is a disc, and a stroke is a band with round ends" {
  expect (marked(:stroke(100.0), [(300, 200)]).painted_cells() - 7854).abs() < 10

  stroke = marked(:stroke(100.0), [(300, 200), (400, 200), (500, 200)])
  expect (stroke.painted_cells() - 27_854).abs() < 10
  expect [149, 150, 249, 250].map(row => stroke.ink(350, row)) == [bare, 1, 1, bare]
}

test "a stroke that leaves the sheet doesn't come back on the other side" {
  expect marked(:stroke(20.0), [(-5000, 100), (5000, 100)]) == box(0, 90, 800, 110)
}

test "a shape closes by itself, whichever way round it's drawn, and however many times" {
  corners = [(10, 20), (110, 20), (110, 70), (10, 70)]
  expect marked(:shape, corners) == box(10, 20, 110, 70)
  expect marked(:shape, corners.reversed()) == box(10, 20, 110, 70)
  expect marked(:shape, corners[..] + corners) == box(10, 20, 110, 70)
}

test "a shape with no inside paints nothing" {
  expect marked(:shape, []).painted_cells() == 0
  expect marked(:shape, [(5, 5)]).painted_cells() == 0
  expect marked(:shape, [(5, 5), (5, 90)]).painted_cells() == 0
}

// The tests below mark the sheet's top left corner, and ask of each cell whether it should be
// painted.
type Place = Int where -10 <= it <= 40
type Path = List<(Place, Place)> where 1 <= it.size <= 6
type Width = Int where 1 <= it <= 30

// How far a point is from a line, found by trying many points along it.
fn sampled_distance(x: F64, y: F64, from: (Int, Int), to: (Int, Int)) -> F64 {
  var least = 1000.0
  for step in 0..=100 {
    (done, left) = (F64(step) / 100.0, F64(100 - step) / 100.0)
    (at_x, at_y) = (F64(from.0) * left + F64(to.0) * done, F64(from.1) * left + F64(to.1) * done)
    least = min(least, (x - at_x).hypot(y - at_y))
  }

  least
}

test "a stroke paints the cells within half its width of its path" (path: Path, width: Width) {
  ground = marked(:stroke(F64(width)), path.map(((x, y)) => (Int(x), Int(y))))
  for row in 0..56 by 3 {
    for column in 0..56 {
      var distance = 1000.0
      for i, to in path {
        from = path[max(i - 1, 0)]
        distance = min(distance, sampled_distance(F64(column) + 0.5, F64(row) + 0.5, from, to))
      }

      // The samples are under 0.72 cells apart, so they may overstate a distance by half of that.
      if distance < F64(width) / 2.0 - 1e-9 { expect ground.ink(column, row) == 1 }
      if distance > F64(width) / 2.0 + 0.36 { expect ground.ink(column, row) == bare }
    }
  }
}

// How many times an outline goes around a point. It's none for a point on the outline.
fn turns_around(x: F64, y: F64, outline: Path) -> F64? {
  var turned = 0.0
  for i, from in outline {
    to = outline[(i + 1) % outline.size]
    (ax, ay, bx, by) = (F64(from.0) - x, F64(from.1) - y, F64(to.0) - x, F64(to.1) - y)
    (cross, dot) = (ax * by - ay * bx, ax * bx + ay * by)
    if cross == 0.0 and dot < 0.0 { return none }
    turned += cross.atan2(dot)
  }

  turned / math.tau
}

test "a shape paints the cells that its outline goes around" (outline: Path) {
  ground = marked(:shape, outline.map(((x, y)) => (Int(x), Int(y))))
  for row in 0..45 {
    for column in 0..45 {
      turns = turns_around(F64(column) + 0.5, F64(row) + 0.5, outline) else continue
      expect (ground.ink(column, row) == 1) == (turns.abs() > 0.5)
    }
  }
}
