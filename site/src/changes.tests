import ./helpers { box, circle_at, paint_box }

// A U in one color, which stands on a bar in another, and a square that's apart from both.
fn scene() -> Ground {
  var ground = box(0, 0, 300, 300)
  paint_box(edit ground, 100, 0, 200, 200, bare)
  paint_box(edit ground, 0, 300, 300, 400, 2)
  paint_box(edit ground, 500, 0, 600, 100, 1)
  ground
}

test "a change disturbs all of its shape, and no other" {
  (left_arm, right_arm) = (circle_at(50, 50, 40), circle_at(250, 50, 40))
  (bar, square) = (circle_at(50, 350, 40), circle_at(550, 50, 40))
  var after = scene()
  after.paint(0, 0, bare)
  expect undisturbed([left_arm, right_arm, bar, square], scene(), after) == [bar, square]
}

test "new paint disturbs a shape that it touches" {
  (arm, square) = (circle_at(50, 50, 40), circle_at(550, 50, 40))
  var after = scene()
  after.paint(600, 50, 3)
  expect undisturbed([arm, square], scene(), after) == [arm]
}

test "a circle can't stay if it leans over ground that has been erased" {
  var after = scene()
  after.paint(150, 305, bare)
  expect undisturbed([circle_at(150, 260, 50)], scene(), after).is_empty()
}
