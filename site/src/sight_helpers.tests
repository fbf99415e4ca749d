// Questions about what's in sight, and about what the page lays over itself.
import test_tabs { BoundingBox, BrowserTab, css }

// These run from the smallest to the widest that's laid out as a phone.
pub const upright_phones = [(320, 480), (360, 560), (375, 553), (390, 664), (430, 932), (576, 1280)]

// Messages, the notice that changes couldn't be saved, and the budget's warning.
const overlays = ".toast, #notices, .coverage.short"

fn is_within(inner: BoundingBox, outer: BoundingBox) -> Bool {
  outer.x <= inner.x
    and inner.x + inner.width <= outer.x + outer.width
    and outer.y <= inner.y
    and inner.y + inner.height <= outer.y + outer.height
}

// Whether all of every match is in a window of this size.
pub fn is_in_sight(tab: BrowserTab, target: Str, width: Int, height: Int) -> Bool {
  window = BoundingBox { x: 0.0, y: 0.0, width: F64(width), height: F64(height) }
  tab.bounding_boxes(target).all(box => is_within(box, window))
}

// Each overlay is in sight, is clear of the others, and holds all of its words.
pub fn expect_readable(tab: BrowserTab, width: Int, height: Int) {
  expect is_in_sight(tab, css(overlays), width, height)
  boxes = tab.bounding_boxes(css(overlays))
  for box in boxes { expect boxes.count(other => other.overlaps(box)) == 1 }
  for words in tab.bounding_boxes(css(":is({overlays}) :is(span, p)")) {
    expect boxes.any(box => is_within(words, box))
  }
}

// No overlay covers a control, or has a part that could take a press from the sheet.
pub fn expect_out_of_the_way(tab: BrowserTab) {
  controls = tab.bounding_boxes(css(".app :is(button, input, select):not(.toast *)"))
  for box in tab.bounding_boxes(css(overlays)) {
    expect controls.filter(control => control.overlaps(box)) == []
  }

  sheet = tab.bounding_box(css(".sheet"))
  for part in tab.bounding_boxes(css("{overlays}, :is({overlays}) *")) {
    if not part.overlaps(sheet) { continue }
    (left, top) = (max(part.x - sheet.x, 0.0), max(part.y - sheet.y, 0.0))
    right = min(part.x + part.width - sheet.x, sheet.width)
    bottom = min(part.y + part.height - sheet.y, sheet.height)

    // This step fails if anything but the sheet is there.
    tab.point_at(css(".sheet"), (left + right) / 2.0, (top + bottom) / 2.0)
  }
}
