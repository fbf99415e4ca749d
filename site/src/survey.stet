// Which paint covers most of a circle's ground. It's measured at a square lattice of points around
// the circle's center. They're never more than a cell apart, and are closer under a small circle.
import ./circle { Circle, cell_ticks, holds }
import ./ground { Ground, Pot, ink_at, pot_count }

const least_steps_to_rim = 12

fn spacing(circle: Circle) -> Int { (circle.radius / least_steps_to_rim).clamp(1, cell_ticks) }

// How many of the lattice's points in the circle have this ink.
spec fn share(ground: Ground, circle: Circle, ink: Int) -> Int {
  steps = circle.radius / spacing(circle)
  range_list(-steps, steps + 1).sum(row => share_of_row(ground, circle, ink, row))
}

spec fn share_of_row(ground: Ground, circle: Circle, ink: Int, row: Int) -> Int {
  steps = circle.radius / spacing(circle)
  range_list(-steps, steps + 1).count(column => has_ink(ground, circle, ink, column, row))
}

spec fn has_ink(ground: Ground, circle: Circle, ink: Int, column: Int, row: Int) -> Bool {
  (x, y) = (circle.x + column * spacing(circle), circle.y + row * spacing(circle))
  holds(circle, x, y) and ink_at(ground, x, y) == ink
}

pub spec fn covers_most(ground: Ground, circle: Circle, pot: Pot) -> Bool {
  every other in 1..=pot_count { share(ground, circle, other) <= share(ground, circle, pot) }
}

// In a tie, the pot with the lowest number wins.
pub fn commonest_pot(ground: Ground, circle: Circle) -> Pot {
  claim covers_most(ground, circle, result)

  shares = count_inks(ground, circle)
  var best: Pot = 1
  for pot in 2..=pot_count {
    if shares[pot] > shares[best] { best = pot }
  }

  best
}

fn count_inks(ground: Ground, circle: Circle) -> [Int; pot_count + 1] {
  claim every ink in 1..=pot_count { result[ink] == share(ground, circle, ink) }

  var shares = [0; pot_count + 1]
  step = spacing(circle)
  steps = circle.radius / step
  for row in -steps..steps + 1 {
    invariant every ink in 1..=pot_count {
      shares[ink] == range_list(-steps, row).sum(above => share_of_row(ground, circle, ink, above))
    }

    spec earlier = shares
    for column in -steps..steps + 1 {
      invariant every ink in 1..=pot_count {
        shares[ink]
          == earlier[ink]
            + range_list(-steps, column).count(before => has_ink(ground, circle, ink, before, row))
      }

      (across, down) = (column * step, row * step)
      if across * across + down * down < circle.radius * circle.radius {
        shares[ground.ink_at_point(circle.x + across, circle.y + down)] += 1
      }
    }
  }

  shares
}
