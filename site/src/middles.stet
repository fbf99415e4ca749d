// Finds the middle of each shape, where the paint is deepest, on a grid that's coarser than the
// sheet's. The answers are rough, and only tell the search where to begin.
import ./area { Area, square_cells }
import ./disc { Disc }
import ./ground { Ground, bare }
import ./point { Point }

const node_cells = 2

// The nodes that cover an area, with a spare one beyond each side. The first is at (left, top).
type Grid { left: Int, top: Int, across: Int, down: Int }

fn grid_over(area: Area) -> Grid {
  nodes = area.in_blocks(node_cells)
  Grid {
    left: nodes.left - 1,
    top: nodes.top - 1,
    across: nodes.width() + 3,
    down: nodes.height() + 3,
  }
}

const straight = F64(node_cells)
const diagonal = straight * 1.4143

// A disc at each place that's at least as far from the walls as the places around it are.
pub fn middles_of(ground: Ground, walls: [Disc]) -> List<Disc> {
  grid = grid_over(ground.area)
  depths = depths_from(walls, grid)
  var middles = List<Disc>()
  for row in 1..grid.down - 1 {
    for column in 1..grid.across - 1 {
      at = row * grid.across + column
      (x, y) = ((grid.left + column) * node_cells, (grid.top + row) * node_cells)
      if ground.ink(x, y) != bare and is_peak(depths, at, grid.across) {
        middles.push(Disc { center: Point { x: F64(x), y: F64(y) }, radius: depths[at] + straight })
      }
    }
  }

  middles
}

fn is_peak(depths: [F64], at: Int, side: Int) -> Bool {
  depth = depths[at]
  depth >= max(depths[at - 1], depths[at + 1])
    and depth >= max(depths[at - side], depths[at + side])
    and depth >= max(depths[at - side - 1], depths[at + side + 1])
    and depth >= max(depths[at - side + 1], depths[at + side - 1])
}

// A chamfer distance transform: one sweep down the grid and one back up carry each wall's distance.
fn depths_from(walls: [Disc], grid: Grid) -> List<F64> {
  side = grid.across
  var depths = List.filled(side * grid.down, F64(square_cells))
  for wall in walls {
    row = node_at(wall.center.y, grid.top, grid.down)
    depths[row * side + node_at(wall.center.x, grid.left, grid.across)] = 0.0
  }

  for at in side + 1..depths.size { relax(edit depths, at, -1, side) }
  for at in reverse 0..depths.size - side - 1 { relax(edit depths, at, 1, side) }
  depths
}

fn node_at(position: F64, first: Int, count: Int) -> Int {
  (position / straight - F64(first)).round().to_int_clamped(0, count - 1)
}

// Shortens a node's depth by way of the four neighbors that the sweep has passed.
fn relax(edit depths: [F64], at: Int, back: Int, side: Int) {
  across = at + back * side
  by_side = min(depths[at + back], depths[across]) + straight
  by_corner = min(depths[across - 1], depths[across + 1]) + diagonal
  depths[at] = min(depths[at], min(by_side, by_corner))
}
