// A circle in floating point, measured in cells, for the search to work with.
import ./circle { Circle, cell_ticks, in_cells, least_tick, most_radius, most_tick }
import ./point { Point, heading }

pub data Disc { center: Point, radius: F64 }

pub fn disc_of(circle: Circle) -> Disc {
  center = Point { x: in_cells(circle.x), y: in_cells(circle.y) }
  Disc { center, radius: in_cells(circle.radius) }
}

// How far outside the rim a point is. It's negative for a point inside.
pub fn Disc.distance_to(self, point: Point) -> F64 { (point - @center).length() - @radius }

// The radius of the largest disc that lies within both. It's negative if they're apart.
pub fn Disc.shared_radius(self, other: Disc) -> F64 {
  min(min(@radius, other.radius), (other.radius - @distance_to(other.center)) / 2.0)
}

// The disc of this radius that touches this one from outside, at this angle.
pub fn Disc.neighbor(self, angle: F64, radius: F64) -> Disc {
  Disc { center: @center + heading(angle) * (@radius + radius), radius }
}

// A circle of whole ticks that lies within the disc. Rounding moves the center by less than a tick,
// so the radius gives up one.
pub fn Disc.to_circle(self) -> Circle? {
  scale = F64(cell_ticks)
  Circle {
    x: try (@center.x * scale).round().to_int(least_tick, most_tick),
    y: try (@center.y * scale).round().to_int(least_tick, most_tick),
    radius: try (@radius * scale - 1.0).floor().to_int(1, most_radius),
  }
}
