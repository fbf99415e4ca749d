test "circles may touch, but not by a tick more" {
  circle = Circle { x: 1000, y: 1000, radius: 200 }
  expect are_apart(circle, Circle { x: 1300, y: 1400, radius: 300 })
  expect not are_apart(circle, Circle { x: 1300, y: 1400, radius: 301 })
}

test "a circle isn't apart from itself, or from one inside it" {
  circle = Circle { x: 1000, y: 1000, radius: 200 }
  expect not are_apart(circle, circle)
  expect not are_apart(circle, Circle { x: 1050, y: 1000, radius: 1 })
}

expect "{in_cells(12_345)} {in_cells(7)} {in_cells(80_000)}" == "123.45 0.07 800"
