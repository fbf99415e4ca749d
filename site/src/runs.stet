// The paint as level runs of one color, which is how it's drawn and stored.
import json { Json }
import ./area { Area, Edge }
import ./ground { Ground, Pot, bare }

// A run takes in its left cell, but not its right.
pub data Run { row: Edge, left: Edge, right: Edge, pot: Pot }
pub Run is Json

pub fn runs_of(ground: Ground) -> List<Run> {
  var runs = List<Run>()
  area = ground.area
  for row in area.top..area.bottom {
    var left = area.left
    for right in area.left + 1..=area.right {
      ink = ground.ink(left, row)
      if ground.ink(right, row) == ink { continue }
      if ink != bare { runs.push(Run { row, left, right, pot: ink }) }
      left = right
    }
  }

  runs
}

pub fn Run.lies_in(self, area: Area) -> Bool { area.has(@left, @row) and @right <= area.right }

pub fn ground_of(runs: [Run], area: Area) -> Ground {
  var ground = Ground(area)
  for run in runs {
    for column in run.left..run.right { ground.paint(column, run.row, run.pot) }
  }

  ground
}

// An SVG path that covers just the cells of one pot.
pub fn path_of_pot(runs: [Run], pot: Pot) -> Text {
  var path = ""
  for run in runs {
    if run.pot == pot { path.add("M{run.left} {run.row}H{run.right}v1H{run.left}z") }
  }

  path
}
