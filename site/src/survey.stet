// Which paint covers most of a circle's ground. Areas are in square ticks.
import ./area { least_edge, most_edge }
import ./circle { Circle, cell_of }
import ./ground { Ground, Pot, ink_of, pot_count }
import ./overlap {
  Place, cell_area, count_overlap, covers_cell, distance_to_cell, overlap, overlap_beyond_reach,
  overlap_off_the_rim, reaches_into,
}

// How much of the circle lies on this ink.
spec fn share(ground: Ground, circle: Circle, ink: Int) -> Int {
  share_above(ground, circle, ink, most_edge)
}

spec fn share_above(ground: Ground, circle: Circle, ink: Int, end: Int) -> Int {
  range_list(least_edge, end).sum(row => share_left_of(ground, circle, ink, most_edge, row))
}

spec fn share_left_of(ground: Ground, circle: Circle, ink: Int, end: Int, row: Int) -> Int {
  range_list(least_edge, end).sum(column => {
    if ink_of(ground, column, row) == ink { overlap(circle, column, row) } else { 0 }
  })
}

// In a tie, the pot with the lowest number wins, so a circle has just one such pot.
pub spec fn covers_most(ground: Ground, circle: Circle, pot: Pot) -> Bool {
  every other in 1..=pot_count {
    (theirs, ours) = (share(ground, circle, other), share(ground, circle, pot))
    theirs < ours or (theirs == ours and other >= pot)
  }
}

// Whether each cell that the circle has any of has the same ink in both.
pub spec fn are_alike_under(a: Ground, b: Ground, circle: Circle) -> Bool {
  every column in least_edge..most_edge {
    every row in least_edge..most_edge {
      overlap(circle, column, row) == 0 or ink_of(a, column, row) == ink_of(b, column, row)
    }
  }
}

// A circle's color depends only on the paint under it, and not on the area that it's kept in.
pub proof fn same_paint_gives_same_color(a: Ground, b: Ground, circle: Circle, pot: Pot) {
  require are_alike_under(a, b, circle)
  claim covers_most(a, circle, pot) == covers_most(b, circle, pot)

  prove every ink in 1..=pot_count { share(a, circle, ink) == share(b, circle, ink) }
}

// Counting along the rim is slow, so it's only done where the rim could change the winner.
pub fn commonest_pot(ground: Ground, circle: Circle) -> Pot {
  claim covers_most(ground, circle, result)

  rough = survey(ground, circle, counts_rim: false)
  likely = leader(rough.most)
  for other in 1..=pot_count {
    if other != likely and rough.most[other] >= rough.least[likely] {
      return leader(survey(ground, circle, counts_rim: true).most)
    }
  }

  likely
}

type ByInk = [Int; pot_count + 1]
type Shares { least: ByInk, most: ByInk }

fn leader(shares: ByInk) -> Pot {
  var best: Pot = 1
  for pot in 2..=pot_count {
    if shares[pot] > shares[best] { best = pot }
  }

  best
}

// Bounds on each ink's share. They meet if the rim is counted.
fn survey(ground: Ground, circle: Circle, counts_rim: Bool) -> Shares {
  claim every ink in 1..=pot_count {
    result.least[ink] <= share(ground, circle, ink) <= result.most[ink]
  }

  claim if counts_rim {
    every ink in 1..=pot_count { result.least[ink] == result.most[ink] }
  }

  var least = [0; pot_count + 1], most = [0; pot_count + 1]
  (top, bottom) = cells_within(circle.y, circle.radius)
  (left, right) = cells_within(circle.x, circle.radius)
  proof rows_add_nothing(ground, circle, least_edge, top)
  for row in top..bottom {
    invariant every ink in 1..=pot_count {
      least[ink] <= share_above(ground, circle, ink, row) <= most[ink]
    }

    proof columns_add_nothing(ground, circle, row, least_edge, left)
    for column in left..right {
      invariant every ink in 1..=pot_count {
        least[ink]
          <= share_above(ground, circle, ink, row) + share_left_of(ground, circle, ink, column, row)
          <= most[ink]
      }

      proof overlap_off_the_rim(circle, column, row)
      under = ground.ink(column, row)
      if covers_cell(circle, column, row) {
        least[under] += cell_area
        most[under] += cell_area
      } else if reaches_into(circle, column, row) {
        counted = if counts_rim { count_overlap(circle, column, row) } else { 0 }
        least[under] += counted
        most[under] += if counts_rim { counted } else { cell_area }
      }
    }

    proof columns_add_nothing(ground, circle, row, right, most_edge)
  }

  proof rows_add_nothing(ground, circle, bottom, most_edge)
  Shares { least, most }
}

// Along one axis, the first cell of any sheet that's within reach, and the one after the last.
fn cells_within(center: Int, reach: Int) -> (Int, Int) {
  (max(cell_of(center - reach), least_edge), min(cell_of(center + reach) + 1, most_edge))
}

// The rows and columns that are out of the circle's reach can be skipped.
proof fn rows_add_nothing(ground: Ground, circle: Circle, from: Int, to: Int) {
  require least_edge <= from <= to <= most_edge
  require every row in from..to { distance_to_cell(circle.y, row) >= circle.radius }
  claim every ink in 1..=pot_count {
    share_above(ground, circle, ink, to) == share_above(ground, circle, ink, from)
  }

  decreases to - from

  if from < to {
    rows_add_nothing(ground, circle, from, to - 1)
    columns_add_nothing(ground, circle, to - 1, least_edge, most_edge)
  }
}

proof fn columns_add_nothing(ground: Ground, circle: Circle, row: Place, from: Int, to: Int) {
  require least_edge <= from <= to <= most_edge
  require every column in from..to {
    max(distance_to_cell(circle.x, column), distance_to_cell(circle.y, row)) >= circle.radius
  }

  claim every ink in 1..=pot_count {
    share_left_of(ground, circle, ink, to, row) == share_left_of(ground, circle, ink, from, row)
  }

  decreases to - from

  if from < to {
    columns_add_nothing(ground, circle, row, from, to - 1)
    overlap_beyond_reach(circle, to - 1, row)
  }
}
