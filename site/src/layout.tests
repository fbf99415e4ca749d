test "each size has its own number of cells and of pixels, and Landscape swaps them" {
  (size, long, across, down, per_inch): (PrintSize, Int, Int, Int, Int) = each(
    (:square, 800, 3200, 3200, 200),
    (:a4, 1130, 2480, 3508, 300),
    (:a3, 1130, 3508, 4961, 300),
    (:a2, 1130, 3307, 4677, 200),
    (:letter, 1034, 2550, 3300, 300),
    (:inches_18_by_24, 1066, 3600, 4800, 200),
    (:inches_24_by_36, 1200, 4800, 7200, 200),
  )

  upright = Layout { size, margin: each(0, 30) }
  turned = Layout { ..upright, orientation: :landscape }
  expect (upright.sheet().width(), upright.sheet().height()) == (800, long)
  expect (turned.sheet().width(), turned.sheet().height()) == (long, 800)
  expect upright.pixels() == (across, down) and turned.pixels() == (down, across)
  expect size.pixels_per_inch == per_inch
}

// The first and last usable column, and then row, counted from the sheet's top left.
fn usable_span(layout: Layout) -> List<Int> {
  (sheet, usable) = (layout.sheet(), layout.usable())
  [
    usable.left - sheet.left,
    usable.right - 1 - sheet.left,
    usable.top - sheet.top,
    usable.bottom - 1 - sheet.top,
  ]
}

test "a cell that's partly in the margin isn't usable, and one that only touches it is" {
  expect usable_span(Layout { size: :a4, margin: 10 }) == [39, 760, 38, 1091]
  expect usable_span(Layout { size: :a4, margin: 21 }) == [80, 719, 80, 1049]
  expect usable_span(Layout { size: :a4, orientation: :landscape, margin: 10 })
    == [38, 1091, 39, 760]
  expect usable_span(Layout {}) == [0, 799, 0, 799]
}
