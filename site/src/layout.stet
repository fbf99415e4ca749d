// The paper that a poster is printed on, and which cells lie on it and within its margin.
import json { Json }
import ./area { Area, square_cells }
import ./circle { cell_ticks }

// Paper is measured in tenths of a millimeter, so that whole and half inches are exact.
const tenths_per_mm = 10
const tenths_per_inch = 254

pub table PrintSize | label: Str   | short: Int | long: Int | pixels_per_inch: Int {
  square            | "Square"     | 4064       | 4064      | 200
  a4                | "A4"         | 2100       | 2970      | 300
  a3                | "A3"         | 2970       | 4200      | 300
  a2                | "A2"         | 4200       | 5940      | 200
  letter            | "Letter"     | 2159       | 2794      | 300
  inches_18_by_24   | "18 × 24 in" | 4572       | 6096      | 200
  inches_24_by_36   | "24 × 36 in" | 6096       | 9144      | 200
}

pub table Orientation | label: Str {
  portrait            | "Portrait"
  landscape           | "Landscape"
}

// This is in millimeters.
pub const widest_margin = 30
pub type Margin = Int where 0 <= it <= widest_margin

pub data Layout {
  size: PrintSize = :square,
  orientation: Orientation = :portrait,
  margin: Margin = 0,
}

pub PrintSize is Json
pub Orientation is Json
pub Layout is Json

fn Layout.width(self) -> Int {
  if @orientation == :portrait { @size.short } else { @size.long }
}

fn Layout.height(self) -> Int {
  if @orientation == :portrait { @size.long } else { @size.short }
}

// Whether a point, in ticks, is on the paper and at least the margin from each of its edges. The
// paper's short side is 80,000 ticks long, and its middle is at (40,000, 40,000).
pub spec fn clears_margin(layout: Layout, x: Int, y: Int) -> Bool {
  (short, margin) = (layout.size.short, 10 * layout.margin)
  (x - 40_000).abs() * short + 80_000 * margin <= 40_000 * layout.width()
    and (y - 40_000).abs() * short + 80_000 * margin <= 40_000 * layout.height()
}

pub fn Layout.millimeters(self) -> (F64, F64) {
  (F64(@width()) / F64(tenths_per_mm), F64(@height()) / F64(tenths_per_mm))
}

// The size of a saved PNG, with each side rounded to the nearest pixel.
pub fn Layout.pixels(self) -> (Int, Int) { (@pixels_along(@width()), @pixels_along(@height())) }

fn Layout.pixels_along(self, side: Int) -> Int {
  (side * @size.pixels_per_inch + tenths_per_inch / 2) / tenths_per_inch
}

pub fn Layout.pixels_per_cell(self) -> F64 {
  F64(@size.short * @size.pixels_per_inch) / F64(tenths_per_inch * square_cells)
}

// The cells that are wholly on the paper.
pub fn Layout.sheet(self) -> Area { Layout { ..self, margin: 0 }.usable() }

// The cells that are wholly within the margin.
pub fn Layout.usable(self) -> Area {
  claim every column: Int {
    every row: Int {
      result.has(column, row)
        == (clears_margin(self, column * cell_ticks, row * cell_ticks)
          and clears_margin(self, (column + 1) * cell_ticks, (row + 1) * cell_ticks))
    }
  }

  middle = square_cells / 2
  (across, down) = (@cells_to_margin(@width()), @cells_to_margin(@height()))
  Area { left: middle - across, top: middle - down, right: middle + across, bottom: middle + down }
}

// How many whole cells fit between the middle of a side of this length and the margin at its end.
fn Layout.cells_to_margin(self, side: Int) -> Int {
  (side - 2 * @margin * tenths_per_mm) * square_cells / (2 * @size.short)
}

// A rectangle that's measured in cells, and whose sides may fall between them.
pub data Frame { x: F64, y: F64, width: F64, height: F64 }

// The whole paper, whose ends may have a sliver of a cell beyond the sheet.
pub fn Layout.paper(self) -> Frame { Layout { ..self, margin: 0 }.within_margin() }

pub fn Layout.within_margin(self) -> Frame {
  (width, height) = (@cells_between_margins(@width()), @cells_between_margins(@height()))
  middle = F64(square_cells) / 2.0
  Frame { x: middle - width / 2.0, y: middle - height / 2.0, width, height }
}

fn Layout.cells_between_margins(self, side: Int) -> F64 {
  F64((side - 2 * @margin * tenths_per_mm) * square_cells) / F64(@size.short)
}
