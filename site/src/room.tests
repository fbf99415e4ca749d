import ./area { square_sheet }
import ./helpers { box, paint_box }

fn disc(x: F64, y: F64, radius: F64) -> Disc { Disc { center: Point { x, y }, radius } }

test "the gap between three touching circles has the size that Descartes' theorem gives" {
  anchor = disc(300.0, 300.0, 100.0)
  room = Room(square_sheet, [anchor, disc(500.0, 300.0, 100.0), disc(400.0, 473.205, 100.0)])
  gap = room.wedge(anchor, 0.4, 0.3)
  expect gap.radius.is_near(15.47, 0.03) and gap.center.x.is_near(400.0, 0.05)
}

test "a circle that fills a square leaves a gap in each corner" {
  var room = Room(square_sheet, walls_of(box(100, 100, 300, 300), 0.0))
  middle = disc(200.0, 200.0, 99.7)
  room.block(middle)
  gaps = room.gaps_around(middle, 1.0)
  expect gaps.size == 4
  expect gaps.all(gap => gap.radius.is_near(17.16, 0.1))  // That's 100 * (3 - 2 * sqrt(2)).
}

test "a bubble may lean across a border between colors, but not past the paint's edge" {
  var ground = box(0, 0, 400, 400)
  paint_box(edit ground, 200, 0, 400, 400, 2)
  room = Room(square_sheet, walls_of(ground, 3.0))
  for (x, expected) in [(190.0, 13.0), (210.0, 13.0), (390.0, 9.8)] {
    point = Point { x, y: 200.0 }
    nearest = room.nearest(point, 50.0) else panic("a wall is near")
    expect nearest.distance_to(point).is_near(expected, 0.05)
  }

  expect room.nearest(Point { x: 100.0, y: 200.0 }, 50.0) is none
}
