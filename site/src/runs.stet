// The paint as level runs of one color, which is how it's drawn and stored.
import json { Json }
import ./circle { sheet_cells }
import ./ground { Ground, Pot, bare }

pub type Edge = Int where 0 <= it <= sheet_cells

// A run takes in its left cell, but not its right.
pub data Run { row: Edge, left: Edge, right: Edge, pot: Pot }
pub Run is Json

pub fn runs_of(ground: Ground) -> List<Run> {
  var runs = List<Run>()
  for row in 0..sheet_cells {
    var left = 0
    for right in 1..=sheet_cells {
      ink = ground.ink(left, row)
      if ground.ink(right, row) == ink { continue }
      if ink != bare { runs.push(Run { row, left, right, pot: ink }) }
      left = right
    }
  }

  runs
}

pub fn ground_of(runs: [Run]) -> Ground {
  var ground = Ground()
  for run in runs {
    for column in run.left..run.right { ground.paint(column, run.row, run.pot) }
  }

  ground
}

// An SVG path that covers just the cells of one pot.
pub fn path_of_pot(runs: [Run], pot: Pot) -> Text {
  var path = ""
  for run in runs {
    if run.pot == pot { path.add("M{run.left} {run.row}H{run.right}v1H{run.left}z") }
  }

  path
}
