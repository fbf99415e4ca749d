import ./area { Area, square_sheet }
import ./circle { are_apart }
import ./foam { Foam }
import ./ground { Ink, bare }
import ./helpers { are_touching, box, paint_box, stroke }
import ./marks { Mark }
import ./point { middle_of_cell }

fn painted(strokes: [Mark]) -> Frozen<Ground> {
  var ground = Ground(square_sheet)
  for mark in strokes { mark.apply_to(edit ground) }
  Frozen.of(ground)
}

fn two_tone_square() -> Frozen<Ground> {
  var ground = box(100, 100, 700, 700)
  paint_box(edit ground, 400, 100, 700, 700, 2)
  Frozen.of(ground)
}

test "a round dab becomes one bubble of its own size" {
  first = disc_of(pack(painted([stroke(1, 200, [(301, 257)])]), :balanced, [], 10)[0])
  expect first.radius.is_near(99.5, 0.7)
  expect first.center.x.is_near(301.0, 1.0) and first.center.y.is_near(257.0, 1.0)
}

test "paint is filled out to each corner of an area that isn't the square" {
  area = each(
    Area { left: 0, top: -200, right: 800, bottom: 1000 },
    Area { left: -127, top: 39, right: 927, bottom: 761 },
  )

  var ground = Ground(area)
  corners =
    [area.left + 40, area.right - 40].flat_map(x => [(x, area.top + 40), (x, area.bottom - 40)])
  for corner in corners { stroke(1, 80, [corner]).apply_to(edit ground) }
  var foam = Foam(Frozen.of(ground), 4)
  foam.add_up_to(4, pack(foam.ground, :balanced, [], 4))
  expect foam.bubbles.size == 4 and foam.circles().all(circle => circle.radius > 3900)
}

test "the largest bubbles are strung along the middle of a stroke" {
  circles = pack(painted([stroke(1, 100, [(100, 300), (700, 300)])]), :balanced, [], 7)

  // Six fit at full width, and the seventh closes the gap that they leave.
  expect circles.size == 7
  expect circles[..6].all(circle => circle.radius > 4900 and (circle.y - 30_000).abs() < 100)
  expect circles.all(circle => circles.any(other => are_touching(circle, other)))
}

test "along a slanting stroke, only the two ends begin without a neighbor to touch" {
  circles = pack(painted([stroke(1, 40, [(50, 100), (750, 630)])]), :balanced, [], 22)
  var loners = 0
  for i, circle in circles {
    if not circles[..i].any(earlier => are_touching(circle, earlier)) { loners += 1 }
  }

  expect loners <= 2
}

test "every separate shape gets its bubble before any gap is filled" {
  ground = painted([
    stroke(1, 150, [(100, 100), (235, 100)]),
    stroke(2, 60, [(600, 600)]),
    stroke(3, 80, [(100, 600)]),
  ])

  // Each falls short of its brush's radius by less than a cell.
  radii = pack(ground, :loose, [], 4).map(circle => circle.radius.ceil_div(100))
  expect radii.has(30) and radii.has(40) and radii[0] == 75
}

// Whether a circle of this radius would fit anywhere in the two-tone square, within one color.
fn has_gap(ground: Ground, circles: [Circle], radius: F64) -> Bool {
  room = Room(square_sheet, walls_of(ground, 0.0) + circles.map(disc_of))
  for row in 100..700 {
    for column in 100..700 {
      if ground.ink(column, row) == bare { continue }
      if room.nearest(middle_of_cell(column, row), radius) is none { return true }
    }
  }

  false
}

test "gaps are filled with touching circles, which the rules all accept" {
  ground = two_tone_square()
  level = each(Detail.all)
  circles = pack(ground, level, [], 600)
  var foam = Foam(ground, 600)
  expect circles.all(circle => foam.add(circle))
  expect circles.size == 600 or not has_gap(ground.value, circles, level.smallest + 0.1)
  expect circles.all(circle => circles.any(other => are_touching(circle, other)))

  covered = circles.sum(circle => disc_of(circle).radius.powi(2)) * 3.1416
  expect covered > 0.93 * 360_000.0
}

// How many circles have their centers in a box, which is given in cells.
fn count_in(circles: [Circle], left: Int, top: Int, right: Int, bottom: Int) -> Size {
  circles.count(circle => left <= circle.x / 100 < right and top <= circle.y / 100 < bottom)
}

test "a border between colors draws small bubbles that one color wouldn't" {
  plain = pack(Frozen.of(box(100, 100, 700, 700)), :balanced, [], 300)
  two_tone = pack(two_tone_square(), :balanced, [], 300)
  expect count_in(plain, 390, 130, 410, 670) == 1
  expect count_in(two_tone, 390, 130, 410, 670) > 30
}

test "more detail spends more of the same budget on borders and on corners" {
  [loose, balanced, crisp] = Detail.all.map(level => pack(two_tone_square(), level, [], 300))
    else panic("there are three levels")
  expect count_in(loose, 394, 130, 406, 670) < count_in(balanced, 394, 130, 406, 670)
  expect count_in(balanced, 394, 130, 406, 670) < count_in(crisp, 394, 130, 406, 670)

  // One color has no borders, so here only the boost can make a difference.
  square = Frozen.of(box(300, 300, 500, 500))
  expect count_in(pack(square, :loose, [], 20), 300, 300, 305, 305) == 0
  expect count_in(pack(square, :balanced, [], 20), 300, 300, 305, 305) == 1
}

test "new circles go among the kept ones, with the count that those leave" {
  ground = two_tone_square()
  first = pack(ground, :loose, [], 100)
  more = pack(ground, :loose, first, 200)
  expect more.size == 100 and more.all(circle => first.all(kept => are_apart(kept, circle)))
  expect pack(ground, :loose, first, 40).is_empty()
}

test "the least worthy circles are the last to be kept" {
  ground = two_tone_square()
  first = pack(ground, :loose, [], 100)
  fewer = worthiest_first(ground.value, :loose, first.reversed())[..40].list()
  expect fewer.all(circle => first.has(circle))
  expect first.all(circle => fewer.has(circle) or fewer.all(other => other.radius >= circle.radius))
}

// Thin lines over the two-tone square make borders and corners, which compete with its middle.
type Spot = Int where 2 <= it <= 14
type Thin = Int where 10 <= it <= 20
type Line { ink: Ink, width: Thin, from: (Spot, Spot), to: (Spot, Spot) }
type Count = Int where 40 <= it <= 200

test "a bubble never comes before one that's far wider" (
  lines: [Line; 4],
  level: Detail,
  count: Count,
) {
  set_time_limit(5m)
  var ground = copy two_tone_square().value
  for line in lines {
    path = [line.from, line.to].map(((x, y)) => (x * 50, y * 50))
    stroke(line.ink, line.width, path).apply_to(edit ground)
  }

  // When some have to go, none goes before one that's under a quarter of its width.
  circles = pack(Frozen.of(copy ground), level, [], count)
  ranked = worthiest_first(ground, level, circles)
  for i, circle in ranked {
    expect ranked[i..].all(later => later.radius <= 4 * circle.radius)
  }

  // The search puts off a bubble that would have no neighbor, so a gap may be a little wider.
  smallest = circles.map(circle => disc_of(circle).radius).min() else panic("there's paint")
  expect not has_gap(ground, circles, 4.5 * smallest)
}

test "bare paper, and paint too thin to hold a bubble, get none" {
  expect pack(Frozen.of(Ground(square_sheet)), :crisp, [], 100).is_empty()
  expect pack(Frozen.of(box(10, 10, 700, 11)), :crisp, [], 100).is_empty()
}
