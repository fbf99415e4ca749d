// Paint on cells that aren't usable is put aside, and kept until they are.
import ./area { Area, everywhere, least_edge, most_edge }
import ./ground { Ground, Ink, bare }

// This is none unless there's some paint to keep.
pub type Hidden { pub readonly ground: Frozen<Ground>? }

pub fn Hidden.ink(self, column: Int, row: Int) -> Ink { @ground?.ink(column, row) else bare }

pub fn Hidden.has_paint(self) -> Bool { @ground is not none }

// The paint that's on the usable cells, and the rest.
pub fn divided(take paint: Ground, usable: Area) -> (Frozen<Ground>, Hidden) {
  if paint.area == usable { return (Frozen.of(paint), Hidden { ground: none }) }

  shown = Ground.traced(usable, (column, row) => paint.ink(column, row))
  rest = Ground.traced(everywhere, (column, row) => {
    if usable.has(column, row) { bare } else { paint.ink(column, row) }
  })

  (Frozen.of(shown), Hidden { ground: if rest.has_paint() { Frozen.of(rest) } else { none } })
}
