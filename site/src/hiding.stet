// Paint on cells that aren't usable is put aside, and kept until they are.
import ./area { Area, everywhere }
import ./ground { Ground, bare, ink_of }

// This is none unless there's some paint to keep.
pub type Hidden { pub readonly ground: Frozen<Ground>? }
  claim if @ground is some(ground) { ground.has_paint() }

pub spec fn hidden_ink(hidden: Hidden, column: Int, row: Int) -> Int {
  if hidden.ground is some(ground) { ink_of(ground.value, column, row) } else { bare }
}

pub spec fn is_in(area: Area, column: Int, row: Int) -> Bool {
  area.left <= column < area.right and area.top <= row < area.bottom
}

pub fn Hidden.has_paint(self) -> Bool {
  claim result == any column: Int {
    any row: Int { hidden_ink(self, column, row) != bare }
  }

  @ground is not none
}

// The paint that's on the usable cells, and the rest.
pub fn divided(take paint: Ground, usable: Area) -> (Frozen<Ground>, Hidden) {
  claim result.0.area == usable
  claim every column: Int {
    every row: Int {
      ink_of(result.0.value, column, row)
        == if is_in(usable, column, row) { ink_of(paint, column, row) } else { bare }
    }
  }

  claim every column: Int {
    every row: Int {
      hidden_ink(result.1, column, row)
        == if is_in(usable, column, row) { bare } else { ink_of(paint, column, row) }
    }
  }

  if paint.area == usable { return (Frozen.of(paint), Hidden { ground: none }) }

  shown = Ground.traced(usable, (column, row) => paint.ink(column, row))
  rest = Ground.traced(everywhere, (column, row) => {
    if usable.has(column, row) { bare } else { paint.ink(column, row) }
  })

  (Frozen.of(shown), Hidden { ground: if rest.has_paint() { Frozen.of(rest) } else { none } })
}

// All the paint on one ground again.
pub fn reunited(shown: Ground, hidden: Hidden) -> Ground {
  claim every column: Int {
    every row: Int {
      ink_of(result, column, row)
        == if is_in(shown.area, column, row) {
          ink_of(shown, column, row)
        } else {
          hidden_ink(hidden, column, row)
        }
    }
  }

  Ground.traced(everywhere, (column, row) => {
    if shown.area.has(column, row) {
      shown.ink(column, row)
    } else {
      hidden.ground?.ink(column, row) else bare
    }
  })
}
