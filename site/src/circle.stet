// Circles on the sheet. They're measured in whole ticks, so that no rule depends on rounding.
import json { Json }
import ./area { least_edge, most_edge, square_cells }

// A cell is a square of ticks.
pub const cell_ticks = 100
pub const least_tick = least_edge * cell_ticks
pub const most_tick = most_edge * cell_ticks

// Every sheet's short side is as long as the square's.
pub const most_radius = square_cells * cell_ticks / 2

pub type Coordinate = Int where least_tick <= it <= most_tick
pub type Radius = Int where 1 <= it <= most_radius

pub data Circle { x: Coordinate, y: Coordinate, radius: Radius }
pub Circle is Json

// Whether the point is inside the circle. A point on the rim isn't.
pub spec fn holds(circle: Circle, x: Int, y: Int) -> Bool {
  (x - circle.x) * (x - circle.x) + (y - circle.y) * (y - circle.y) < circle.radius * circle.radius
}

// Circles that only touch are still apart.
pub fn are_apart(a: Circle, b: Circle) -> Bool {
  (across, down, reach) = (a.x - b.x, a.y - b.y, a.radius + b.radius)
  across * across + down * down >= reach * reach
}

// No spot on a poster is ever covered twice.
pub proof fn apart_circles_share_no_point(a: Circle, b: Circle, x: Int, y: Int) {
  require are_apart(a, b)
  claim not (holds(a, x, y) and holds(b, x, y))

  if holds(a, x, y) and holds(b, x, y) {
    triangle_inequality(a.x - x, a.y - y, a.radius, x - b.x, y - b.y, b.radius)
  }
}

// A step that's shorter than r, and then one that's shorter than s, go less far than r + s.
proof fn triangle_inequality(ux: Int, uy: Int, r: Int, vx: Int, vy: Int, s: Int) {
  require r > 0, s > 0, ux * ux + uy * uy < r * r, vx * vx + vy * vy < s * s
  claim (ux + vx) * (ux + vx) + (uy + vy) * (uy + vy) < (r + s) * (r + s)

  (u, v) = (ux * ux + uy * uy, vx * vx + vy * vy)
  (dot, cross) = (ux * vx + uy * vy, ux * vy - uy * vx)
  bounded_by_product(dot, cross, u, v, r, s)
}

// This is the Cauchy-Schwarz inequality, where u and v are the squares of two lengths.
proof fn bounded_by_product(dot: Int, cross: Int, u: Int, v: Int, r: Int, s: Int) {
  require r > 0, s > 0, 0 <= u <= r * r, 0 <= v <= s * s, dot * dot + cross * cross == u * v
  claim dot <= r * s

  // dot² is at most u * v, which is at most r² * v, and so at most r² * s².
  mul_monotonic(u, r * r, v)
  mul_monotonic(v, s * s, r * r)
}

pub proof fn squares_grow(small: Int, large: Int) {
  require small.abs() <= large.abs()
  claim small * small <= large * large
  claim if small.abs() < large.abs() { small * small < large * large }
}

// The row or the column that a tick is in.
pub fn cell_of(tick: Int) -> Int { tick.floor_div(cell_ticks) }

// A length in ticks as a length in cells, which is what's drawn and saved.
pub fn in_cells(ticks: Int) -> F64 { F64(ticks) / F64(cell_ticks) }
