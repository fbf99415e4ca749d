import math
import random
import ./area { square_sheet }
import ./circle { in_cells }
import ./detail { Detail }
import ./examples { Example }
import ./helpers { box, circle_at, paint_box }
import ./paints { Scheme }
import ./poster { Poster }

test "the color is the one with most ground, even if it isn't under the center" {
  var ground = box(0, 0, 100, 100)
  paint_box(edit ground, 40, 40, 60, 60, 2)
  expect commonest_pot(ground, circle_at(50, 50, 15)) == 2  // 400 cells of 707
  expect commonest_pot(ground, circle_at(50, 50, 17)) == 1  // 400 cells of 908
}

test "among three colors, the largest share wins without being half" {
  var ground = box(0, 0, 100, 100)
  paint_box(edit ground, 44, 0, 54, 100, 8)
  paint_box(edit ground, 54, 0, 100, 100, 3)
  expect commonest_pot(ground, circle_at(50, 50, 20)) == 3  // The shares are 31%, 31% and 37%.
}

test "a tiny circle on a border takes the side that it leans to" {
  radius = each(20, 60, 150, 400)
  var ground = box(0, 0, 100, 100)
  paint_box(edit ground, 50, 0, 100, 100, 2)
  lean = radius / 10
  expect commonest_pot(ground, Circle { x: 5000 - lean, y: 5000, radius }) == 1
  expect commonest_pot(ground, Circle { x: 5000 + lean, y: 5000, radius }) == 2
}

test "an exact tie goes to the pot with the lower number, on whichever side it is" {
  (left, right) = each((3, 6), (6, 3))
  var ground = Ground(square_sheet)
  paint_box(edit ground, 0, 0, 50, 100, left)
  paint_box(edit ground, 50, 0, 100, 100, right)
  expect commonest_pot(ground, circle_at(50, 50, 15)) == 3
}

test "the largest circle is swayed by a single tick" {
  var ground = box(0, 0, 800, 800)
  paint_box(edit ground, 0, 400, 800, 800, 2)
  expect commonest_pot(ground, Circle { x: 40_000, y: 39_999, radius: 39_999 }) == 1
  expect commonest_pot(ground, Circle { x: 40_000, y: 40_001, radius: 39_999 }) == 2
}

// The rest of this file compares the survey with true areas, which come from calculus and share no
// code with it.

// The area of a circle around the origin that's within the rectangle from there to (x, y). It has
// the sign of x * y.
fn area_to_corner(x: F64, y: F64, radius: F64) -> F64 {
  (wide, tall) = (min(x.abs(), radius), min(y.abs(), radius))
  under_rim = min(wide, (radius * radius - tall * tall).sqrt())
  area = under_rim * tall + area_under_arc(wide, radius) - area_under_arc(under_rim, radius)
  if (x < 0.0) == (y < 0.0) { area } else { -area }
}

fn area_under_arc(x: F64, radius: F64) -> F64 {
  (x * (radius * radius - x * x).sqrt() + radius * radius * (x / radius).asin()) / 2.0
}

// The true fraction of the circle that lies on each ink.
fn true_shares(ground: Ground, circle: Circle) -> List<F64> {
  radius = in_cells(circle.radius)
  var areas = List.filled(pot_count + 1, 0.0)
  for row in (circle.y - circle.radius) / 100..=(circle.y + circle.radius) / 100 {
    for column in (circle.x - circle.radius) / 100..=(circle.x + circle.radius) / 100 {
      (x, y) = (F64(column) - in_cells(circle.x), F64(row) - in_cells(circle.y))
      areas[ground.ink(column, row)] += area_to_corner(x + 1.0, y + 1.0, radius)
        - area_to_corner(x, y + 1.0, radius)
        - area_to_corner(x + 1.0, y, radius)
        + area_to_corner(x, y, radius)
    }
  }

  areas.map(area => area / (math.pi * radius * radius))
}

// How far a pot trails the true leader, as a fraction of the circle.
fn shortfall(ground: Ground, circle: Circle, pot: Pot) -> F64 {
  shares = true_shares(ground, circle)
  var best = 0.0
  for other in 1..=pot_count { best = max(best, shares[other]) }
  best - shares[pot]
}

test "the true areas are right for a chord at half the radius" {
  var ground = box(0, 0, 100, 100)
  paint_box(edit ground, 60, 0, 100, 100, 2)
  shares = true_shares(ground, circle_at(50, 50, 20))

  // That's 1/3 - sqrt(3) / (4 * pi).
  expect shares[2].is_near(0.195501, 1e-6) and shares[1].is_near(0.804499, 1e-6)
}

// These are the figures that README.md gives.
fn allowed_shortfall(circle: Circle) -> F64 {
  if circle.radius < 100 { 0.005 } else { 0.002 }
}

// Cells of two paints, mixed at random, make a near tie of almost every circle.
test "on mottled paint, the chosen pot is the true leader, or within a hair of it" (seed: u32) {
  var rng = random.new(seed), ground = Ground(square_sheet)
  for row in 0..40 {
    for column in 0..40 { ground.paint(column, row, 4 + rng.below(2)) }
  }

  for _ in 0..60 {
    radius = 50 + rng.below(20 << rng.below(7))
    circle = Circle { x: 1500 + rng.below(1000), y: 1500 + rng.below(1000), radius }
    expect shortfall(ground, circle, commonest_pot(ground, circle)) <= allowed_shortfall(circle)
  }
}

test "in the pictures, every bubble has the paint that truly covers most of it" {
  set_time_limit(2m)
  marks = each(Example.all).marks()
  foam = Poster(marks, 1500, each(Detail.all), Scheme.midnight.paints()).foam
  for bubble in foam.bubbles {
    expect shortfall(foam.ground.value, bubble.circle, bubble.pot)
      <= allowed_shortfall(bubble.circle)
  }
}
