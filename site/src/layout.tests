test "each size has its own number of cells, and Landscape swaps them" {
  (size, long): (PrintSize, Int) = each(
    (:square, 800),
    (:a4, 1130),
    (:a3, 1130),
    (:a2, 1130),
    (:letter, 1034),
    (:inches_18_by_24, 1066),
    (:inches_24_by_36, 1200),
  )

  upright = Layout { size, margin: each(0, 30) }
  turned = Layout { ..upright, orientation: :landscape }
  expect (upright.sheet().width(), upright.sheet().height()) == (800, long)
  expect (turned.sheet().width(), turned.sheet().height()) == (long, 800)
}

// The first and last usable column, and then row, counted from the sheet's top left.
fn usable_span(layout: Layout) -> List<Int> {
  (sheet, usable) = (layout.sheet(), layout.usable())
  [
    usable.left - sheet.left,
    usable.right - 1 - sheet.left,
    usable.top - sheet.top,
    usable.bottom - 1 - sheet.top,
  ]
}

test "a cell that's partly in the margin isn't usable, and one that only touches it is" {
  expect usable_span(Layout { size: :a4, margin: 10 }) == [39, 760, 38, 1091]
  expect usable_span(Layout { size: :a4, margin: 21 }) == [80, 719, 80, 1049]
  expect usable_span(Layout { size: :a4, orientation: :landscape, margin: 10 })
    == [38, 1091, 39, 760]
  expect usable_span(Layout {}) == [0, 799, 0, 799]
}
