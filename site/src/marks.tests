import ./ground { bare }
import ./helpers { box }

fn marked(style: Style, path: [(Int, Int)]) -> Ground {
  var ground = Ground()
  points = path.map(((x, y)) => Point { x: F64(x), y: F64(y) })
  Mark { style, ink: 1, path: points }.apply_to(edit ground)
  ground
}

test "a dab is a disc, and a stroke is a band with round ends" {
  expect (marked(:stroke(100.0), [(300, 200)]).painted_cells() - 7854).abs() < 10

  stroke = marked(:stroke(100.0), [(300, 200), (400, 200), (500, 200)])
  expect (stroke.painted_cells() - 27_854).abs() < 10
  expect [149, 150, 249, 250].map(row => stroke.ink(350, row)) == [bare, 1, 1, bare]
}

test "a stroke that leaves the sheet doesn't come back on the other side" {
  expect marked(:stroke(20.0), [(-5000, 100), (5000, 100)]) == box(0, 90, 800, 110)
}

test "a shape closes by itself, whichever way round it's drawn, and however many times" {
  corners = [(10, 20), (110, 20), (110, 70), (10, 70)]
  expect marked(:shape, corners) == box(10, 20, 110, 70)
  expect marked(:shape, corners.reversed()) == box(10, 20, 110, 70)
  expect marked(:shape, corners[..] + corners) == box(10, 20, 110, 70)
}

test "a shape with no inside paints nothing" {
  expect marked(:shape, []).painted_cells() == 0
  expect marked(:shape, [(5, 5)]).painted_cells() == 0
  expect marked(:shape, [(5, 5), (5, 90)]).painted_cells() == 0
}
