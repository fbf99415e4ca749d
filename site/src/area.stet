// Rectangles of whole cells. Cells are numbered from the top left of the square sheet, and a longer
// sheet reaches equally far past two of its sides. So a cell keeps its number on every sheet.

pub const square_cells = 800

// The longest sheet reaches from the one to the other, whichever way it's turned.
pub const least_edge = -200
pub const most_edge = 1000

pub type Edge = Int where least_edge <= it <= most_edge

// An area takes in its left column and its top row, but not its right or its bottom.
pub data Area { left: Edge, top: Edge, right: Edge, bottom: Edge }
  where left <= right and top <= bottom

pub const square_sheet = Area { left: 0, top: 0, right: square_cells, bottom: square_cells }

// Every cell that's on any sheet is in this.
pub const everywhere = Area {
  left: least_edge,
  top: least_edge,
  right: most_edge,
  bottom: most_edge,
}

pub fn Area.width(self) -> Int { @right - @left }
pub fn Area.height(self) -> Int { @bottom - @top }

pub fn Area.has(self, column: Int, row: Int) -> Bool {
  @left <= column < @right and @top <= row < @bottom
}

// The smallest area that has both in it.
pub fn Area.joined(self, other: Area) -> Area {
  Area {
    left: min(@left, other.left),
    top: min(@top, other.top),
    right: max(@right, other.right),
    bottom: max(@bottom, other.bottom),
  }
}

// The blocks that cover this area, on a coarser grid whose blocks are this many cells wide.
pub fn Area.in_blocks(self, cells: Int) -> Area {
  Area {
    left: @left.floor_div(cells),
    top: @top.floor_div(cells),
    right: @right.ceil_div(cells),
    bottom: @bottom.ceil_div(cells),
  }
}
