// How much of the paint the bubbles cover, and whether the budget is to blame for the rest.
import math { pi }
import ./circle { in_cells }
import ./foam { Foam, first_fill }

// This is a percentage of the paint.
const least_good_coverage = 80

// How much of the paint is under a bubble, as a whole percentage. It's none if there's no paint.
pub fn percent_covered(foam: Foam) -> Int? {
  painted = foam.ground.painted_cells()
  area = pi * foam.bubbles.sum(bubble => in_cells(bubble.circle.radius).powi(2))
  if painted == 0 { none } else { (100.0 * area / F64(painted)).floor().to_int_clamped(0, 100) }
}

// Whether the gaps ran out before the budget did.
pub fn is_out_of_gaps(foam: Foam) -> Bool { 0 < foam.bubbles.size < first_fill(foam.budget) }

// Whether it's the budget that leaves so much of the paint uncovered.
pub fn is_short_of_budget(foam: Foam) -> Bool {
  claim result
    == (5 * foam.bubbles.size >= 4 * foam.budget
      and percent_covered(foam) is some(percent)
      and percent < 80)

  // The budget is never blamed when it's the gaps that ran out.
  claim not (result and is_out_of_gaps(foam))

  foam.bubbles.size >= first_fill(foam.budget)
    and percent_covered(foam) is some(percent)
    and percent < least_good_coverage
}
