import ./helpers { box, circle_at, paint_box }

test "the color is the one with most ground, even if it isn't under the center" {
  var ground = box(0, 0, 100, 100)
  paint_box(edit ground, 40, 40, 60, 60, 2)
  expect commonest_pot(ground, circle_at(50, 50, 15)) == 2  // 400 cells of 707
  expect commonest_pot(ground, circle_at(50, 50, 17)) == 1  // 400 cells of 908
}

test "among three colors, the largest share wins without being half" {
  var ground = box(0, 0, 100, 100)
  paint_box(edit ground, 44, 0, 54, 100, 8)
  paint_box(edit ground, 54, 0, 100, 100, 3)
  expect commonest_pot(ground, circle_at(50, 50, 20)) == 3  // The shares are 31%, 31% and 37%.
}

test "a tiny circle on a border takes the side that it leans to" {
  radius = each(20, 60, 150, 400)
  var ground = box(0, 0, 100, 100)
  paint_box(edit ground, 50, 0, 100, 100, 2)
  lean = radius / 10
  expect commonest_pot(ground, Circle { x: 5000 - lean, y: 5000, radius }) == 1
  expect commonest_pot(ground, Circle { x: 5000 + lean, y: 5000, radius }) == 2
}
