// Where the budget is best spent.
import json { Json }
import math { tau }
import ./area { least_edge, most_edge }
import ./disc { Disc }
import ./ground { Ground, bare }
import ./point { Point, heading }

// `lean` is how many cells a bubble may cross a border between colors by, `boost` is how much
// borders and corners are favored, and `smallest` is the least radius that's worth placing.
pub table Detail | label: Str | lean: F64 | boost: F64 | smallest: F64 {
  loose          | "Loose"    | 12.0      | 0.6        | 2.5
  balanced       | "Balanced" | 2.0       | 5.0        | 1.7
  crisp          | "Crisp"    | 0.7       | 14.0       | 1.0
}

pub Detail is Json

const lookout_cells = 6.0
const lookouts: List<Point> = List.filled_by(16, i => heading(tau * F64(i) / 16.0))

// Past this radius a bubble's boost stops growing.
const largest_boosted = 5.0

// No bubble is worth more than this many times its radius, so none shoulders a large one aside.
const most_favor = 4.0

// Bubbles are placed in order of their worth. That's their radius, plus a boost for being exposed.
pub fn Detail.worth(self, ground: Ground, disc: Disc) -> F64 {
  exposed = exposure(ground, disc)
  boosted = disc.radius + @boost * exposed * exposed * min(disc.radius, largest_boosted)
  min(boosted, most_favor * disc.radius)
}

// How much of a ring just outside the disc is unlike the paint at its center. That's 0 deep inside
// a shape, nearly a half on a border, and more in a corner. Another color counts for more than bare
// paper, since bubbles already mark the paint's edge by stopping at it.
fn exposure(ground: Ground, disc: Disc) -> F64 {
  own = ink_under(ground, disc.center)
  unlike = lookouts.sum(way => {
    ink = ink_under(ground, disc.center + way * (disc.radius + lookout_cells))
    if ink == own { 0.0 } else if ink == bare { 0.85 } else { 1.0 }
  })

  unlike / F64(lookouts.size)
}

fn ink_under(ground: Ground, point: Point) -> Int {
  column = point.x.floor().to_int_clamped(least_edge - 1, most_edge)
  ground.ink(column, point.y.floor().to_int_clamped(least_edge - 1, most_edge))
}
