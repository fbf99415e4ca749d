// The room that's left for bubbles. All that stands in their way is a disc: each bubble, each bare
// cell at the paint's edge, and each point of a border between colors. A border's discs have a
// negative radius, which lets a bubble lean that far across it.
import math { tau }
import ./area { Area, least_edge, most_edge }
import ./disc { Disc }
import ./ground { Ground, bare }
import ./point { Point, heading, middle_of_cell }

const bucket_cells = 10

// A disc of this radius just hides a cell, corners and all.
const bare_cell_radius = 0.7072

// Searches look this far at first, and double it until they meet something.
const first_reach = 4.0
const last_reach = 512.0

// In a browser, a bounded number is quicker.
type BucketCount = Int where 1 <= it <= (most_edge - least_edge) / bucket_cells

// An area is cut into a grid of square buckets, and each lists the obstacles that reach into it.
// The first is at (left, top), counted in buckets.
pub type Room {
  left: F64,
  top: F64,
  across: BucketCount,
  down: BucketCount,
  buckets: List<List<Disc>>,
}

pub fn Room.new(area: Area, take walls: List<Disc>) -> Room {
  grid = area.in_blocks(bucket_cells)
  var room = Room {
    left: F64(grid.left),
    top: F64(grid.top),
    across: grid.width(),
    down: grid.height(),
    buckets: List.filled(grid.width() * grid.height(), List<Disc>()),
  }

  for wall in walls { room.block(wall) }
  room
}

// The obstacles that the paint itself makes. A bubble may cross a border by `lean`.
pub fn walls_of(ground: Ground, lean: F64) -> List<Disc> {
  var walls = List<Disc>()
  area = ground.area
  for row in area.top - 1..=area.bottom {
    for column in area.left - 1..=area.right {
      ink = ground.ink(column, row)
      (right, below) = (ground.ink(column + 1, row), ground.ink(column, row + 1))
      if ink == bare {
        if right + below + ground.ink(column - 1, row) + ground.ink(column, row - 1) > 0 {
          walls.push(Disc { center: middle_of_cell(column, row), radius: bare_cell_radius })
        }
      } else if (right != ink and right != bare) or (below != ink and below != bare) {
        walls.push(Disc { center: Point { x: F64(column + 1), y: F64(row + 1) }, radius: -lean })
      }
    }
  }

  walls
}

fn Room.column_at(self, x: F64) -> Int {
  (x / F64(bucket_cells) - @left).to_int_clamped(0, @across - 1)
}

fn Room.row_at(self, y: F64) -> Int { (y / F64(bucket_cells) - @top).to_int_clamped(0, @down - 1) }

pub fn Room.block(edit self, obstacle: Disc) {
  (center, reach) = (obstacle.center, max(obstacle.radius, 0.0))
  for row in @row_at(center.y - reach)..=@row_at(center.y + reach) {
    for column in @column_at(center.x - reach)..=@column_at(center.x + reach) {
      @buckets[row * @across + column].push(obstacle)
    }
  }
}

// Visits every obstacle within reach of a point, and some others. One may come up several times.
fn Room.visit_near(self, x: F64, y: F64, reach: F64, visit: fn(Disc)) {
  (left, right) = (@column_at(x - reach), @column_at(x + reach))
  for row in @row_at(y - reach)..=@row_at(y + reach) {
    for column in left..=right {
      for obstacle in @buckets[row * @across + column] { visit(obstacle) }
    }
  }
}

// The obstacle that's nearest to a point, if any is nearer than `reach`.
pub fn Room.nearest(self, point: Point, reach: F64) -> Disc? {
  var nearest: Disc? = none, least = reach
  @visit_near(point.x, point.y, reach, obstacle => {
    distance = obstacle.distance_to(point)
    if distance < least {
      least = distance
      nearest = obstacle
    }
  })

  nearest
}

// Blows a bubble from the anchor's rim at this angle, and gives its radius when it meets something.
fn Room.blow(self, anchor: Disc, angle: F64) -> F64 {
  out = heading(angle)
  (x, y) = (anchor.center.x + out.x * anchor.radius, anchor.center.y + out.y * anchor.radius)
  var reach = first_reach
  loop {
    var radius = reach
    @visit_near(x + out.x * reach, y + out.y * reach, reach, obstacle => {
      // This solves |rim + out * r - obstacle.center| = r + obstacle.radius for r. The anchor, and
      // whatever lies behind the rim, is never met.
      (across, down) = (x - obstacle.center.x, y - obstacle.center.y)
      closing = 2.0 * (obstacle.radius - across * out.x - down * out.y)
      gap = across * across + down * down - obstacle.radius * obstacle.radius
      if closing > 1e-6 and gap < radius * closing { radius = gap / closing }
    })

    if radius < reach or reach >= last_reach { return radius }
    reach *= 2.0
  }
}

// Rolls a bubble around the anchor, by up to `span` either way, to where it can be largest. There
// it's wedged against two more obstacles.
pub fn Room.wedge(self, anchor: Disc, angle: F64, span: F64) -> Disc {
  var best_angle = angle, best = @blow(anchor, angle), step = span / 2.0
  while step * (anchor.radius.abs() + max(best, 0.0)) > 0.02 {
    for tried in [best_angle - step, best_angle + step] {
      radius = @blow(anchor, tried)
      if radius > best {
        best = radius
        best_angle = tried
        break
      }
    }

    step /= 2.0
  }

  anchor.neighbor(best_angle, best)
}

// The largest bubble in each gap around the anchor, leaving out those under `smallest`.
pub fn Room.gaps_around(self, anchor: Disc, smallest: F64) -> List<Disc> {
  count = (anchor.radius * 1.5).to_int_clamped(14, 240)
  span = tau / F64(count)
  radii = List.filled_by(count, i => @blow(anchor, F64(i) * span))

  var gaps = List<Disc>()
  for i, radius in radii {
    is_peak = radius >= radii[(i + count - 1) % count] and radius > radii[(i + 1) % count]

    // A rough try may be well short of its gap's real size.
    if not is_peak or radius < smallest / 3.0 { continue }
    gap = @wedge(anchor, F64(i) * span, span)
    if gap.radius >= smallest { gaps.push(gap) }
  }

  gaps
}
