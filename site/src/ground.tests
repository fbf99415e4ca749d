import ./helpers { box, circle_at, paint_box }

test "a circle may fill a square, but not spill over any side by a tick" {
  ground = box(100, 200, 140, 240)
  snug = circle_at(120, 220, 20)
  expect ground.supports(snug)
  expect not ground.supports(Circle { ..snug, x: snug.x - 1 })
  expect not ground.supports(Circle { ..snug, x: snug.x + 1 })
  expect not ground.supports(Circle { ..snug, y: snug.y - 1 })
  expect not ground.supports(Circle { ..snug, y: snug.y + 1 })
}

test "a circle can't cover a pinhole, but can pass close by one" {
  var ground = box(0, 0, 100, 100)
  ground.paint(53, 54, bare)
  expect ground.supports(circle_at(50, 50, 5))
  expect not ground.supports(Circle { ..circle_at(50, 50, 5), radius: 501 })
  expect not ground.supports(circle_at(50, 50, 40))
}

test "the paint ends where the sheet does" {
  ground = box(-10, -10, 810, 810)
  expect ground.painted_cells() == 640_000
  expect ground.supports(circle_at(400, 400, 400))
  expect not ground.supports(circle_at(5, 400, 6))
  expect not ground.supports(circle_at(400, 795, 6))
}

test "the paint ends where its area does, on either side of the first row and column" {
  var ground = Ground(Area { left: -161, top: -7, right: -121, bottom: 33 })
  paint_box(edit ground, -200, -200, 100, 100, 1)
  snug = circle_at(-141, 13, 20)
  expect ground.painted_cells() == 1600 and ground.supports(snug)
  for (across, down) in [(-1, 0), (1, 0), (0, -1), (0, 1)] {
    expect not ground.supports(Circle { ..snug, x: snug.x + across, y: snug.y + down })
  }

  expect not ground.has_center_of(Circle { ..snug, y: -701 })
}
