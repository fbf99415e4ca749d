// Finds the middle of each shape, where the paint is deepest, on a grid that's coarser than the
// sheet's. The answers are rough, and only tell the search where to begin.
import ./circle { sheet_cells }
import ./disc { Disc }
import ./ground { Ground, bare }
import ./point { Point }

const node_cells = 2

// The grid has a spare node beyond each side of the sheet.
const side = sheet_cells / node_cells + 3

const straight = F64(node_cells)
const diagonal = straight * 1.4143

// A disc at each place that's at least as far from the walls as the places around it are.
pub fn middles_of(ground: Ground, walls: [Disc]) -> List<Disc> {
  depths = depths_from(walls)
  var middles = List<Disc>()
  for row in 1..side - 1 {
    for column in 1..side - 1 {
      at = row * side + column
      (x, y) = ((column - 1) * node_cells, (row - 1) * node_cells)
      if ground.ink(x, y) != bare and is_peak(depths, at) {
        middles.push(Disc { center: Point { x: F64(x), y: F64(y) }, radius: depths[at] + straight })
      }
    }
  }

  middles
}

fn is_peak(depths: [F64], at: Int) -> Bool {
  depth = depths[at]
  depth >= max(depths[at - 1], depths[at + 1])
    and depth >= max(depths[at - side], depths[at + side])
    and depth >= max(depths[at - side - 1], depths[at + side + 1])
    and depth >= max(depths[at - side + 1], depths[at + side - 1])
}

// A chamfer distance transform: one sweep down the grid and one back up carry each wall's distance.
fn depths_from(walls: [Disc]) -> List<F64> {
  var depths = List.filled(side * side, F64(sheet_cells))
  for wall in walls {
    depths[node_at(wall.center.y) * side + node_at(wall.center.x)] = 0.0
  }

  for at in side + 1..side * side { relax(edit depths, at, -1) }
  for at in reverse 0..side * side - side - 1 { relax(edit depths, at, 1) }
  depths
}

fn node_at(position: F64) -> Int {
  (position / straight + 1.0).round().to_int_clamped(0, side - 1)
}

// Shortens a node's depth by way of the four neighbors that the sweep has passed.
fn relax(edit depths: [F64], at: Int, back: Int) {
  across = at + back * side
  by_side = min(depths[at + back], depths[across]) + straight
  by_corner = min(depths[across - 1], depths[across + 1]) + diagonal
  depths[at] = min(depths[at], min(by_side, by_corner))
}
