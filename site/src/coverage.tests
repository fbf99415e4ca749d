import ./ground { bare }
import ./helpers { box, circle_at }

test "the budget is short from four fifths of it up, and from 79% covered down" {
  // Forty bubbles cover 80.02% of 3,926 cells, and 79.99% of 3,927.
  (budget, count, cells, is_short) = each(
    (50, 40, 3927, true),
    (50, 40, 3926, false),
    (50, 39, 4000, false),
    (50, 50, 5000, true),
    (51, 40, 4100, false),
    (51, 41, 4100, true),
  )

  // Each bubble fills a square of 100 cells, and the squares' corners can be spared.
  length = cells.ceil_div(100) * 10
  var ground = box(0, 0, length, 10)
  for i in 0..length * 10 - cells { ground.paint(i / 2 * 10, i % 2 * 9, bare) }
  var foam = Foam(Frozen.of(ground), budget)
  for i in 0..count { expect foam.add(circle_at(5 + 10 * i, 5, 5)) }
  expect is_short_of_budget(foam) == is_short
}
