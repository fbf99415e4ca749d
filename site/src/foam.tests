import ./helpers { box, circle_at, paint_box }

fn two_tone_foam(budget: Size) -> Foam {
  var ground = box(0, 0, 200, 100)
  paint_box(edit ground, 100, 0, 200, 100, 5)
  Foam(Frozen.of(ground), budget)
}

test "a circle is refused if it overlaps, spills or is over the budget" {
  var foam = two_tone_foam(2)
  expect foam.add(circle_at(50, 50, 40))
  expect not foam.add(circle_at(110, 50, 21))
  expect not foam.add(circle_at(190, 50, 11))
  expect foam.add(circle_at(110, 50, 20))
  expect not foam.add(circle_at(180, 50, 10))
  expect foam.bubbles.map(bubble => bubble.pot) == [1, 5]
}

test "a pop takes only new circles that are in the freed space" {
  var foam = two_tone_foam(9)
  (left, middle, right) = (circle_at(20, 50, 20), circle_at(80, 50, 40), circle_at(140, 50, 20))
  for circle in [left, middle, right] { foam.add(circle) }

  (elsewhere, too_wide, inside) =
    (circle_at(180, 20, 9), circle_at(80, 50, 41), circle_at(60, 50, 20))
  foam.pop(1, [middle, elsewhere, too_wide, inside])
  expect foam.circles() == [left, right, inside]
}

test "with the budget spent, a pop makes room for just one" {
  var foam = two_tone_foam(1)
  foam.add(circle_at(50, 50, 40))
  foam.pop(0, [circle_at(30, 50, 20), circle_at(70, 50, 20)])
  expect foam.circles() == [circle_at(30, 50, 20)]
}

test "a pop that's offered nothing that will do leaves a smaller circle at the same center" {
  var foam = two_tone_foam(9)
  foam.add(circle_at(50, 50, 40))
  speck = Circle { ..circle_at(50, 50, 1), radius: 49 }
  foam.pop(0, [speck, circle_at(50, 50, 51)])
  expect foam.circles() == [circle_at(50, 50, 32)]
}
