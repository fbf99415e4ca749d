// What the page lays over itself, and what that may cover.
import test_tabs { BoundingBox, BrowserTab, css, wait }
import ./page_helpers { scroll_to_top, tap_cell, touch_tab }

with test_tabs

table Refusal | text: Str {
  no_paint    | "There's no paint there to recolor."
  same_paint  | "That shape already has this paint."
  tiny_bubble | "That bubble is too small to pop."
  no_outline  | "To fill a shape, drag all the way around its outline."
  same_color  | "Another pot already has that color."
}

const unsaved = "Your changes couldn't be saved on this device."

// The sheet has one small dab in its middle, which has been popped as far as it will go.
fn refusing_phone(is_unsaved: Bool) -> BrowserTab {
  tab = touch_tab(390, 664)
  tab.click("Blank sheet")
  tab.type("Brush size", "10")
  tab.set_storage_full(is_unsaved)
  tab.focus(css(".sheet"))
  for key in ["space", "space", "p"] { tab.press(key) }
  while tab.count(css(".toast")) == 0 { tab.press("space") }
  tab
}

fn provoke(tab: BrowserTab, refusal: Refusal) {
  tab.focus("Help")
  tab.focus(css(".sheet"))
  match refusal {
    :no_paint => for key in ["r", "up", "space"] { tab.press(key) }
    :same_paint => for key in ["r", "space"] { tab.press(key) }
    :tiny_bubble => for key in ["p", "space"] { tab.press(key) }
    :no_outline => for key in ["s", "space", "space"] { tab.press(key) }
    :same_color => tab.type("This paint", "#f2473f")
  }
}

const overlays = ".toast, #notices, .coverage.short"

fn is_within(inner: BoundingBox, outer: BoundingBox) -> Bool {
  outer.x <= inner.x
    and inner.x + inner.width <= outer.x + outer.width
    and outer.y <= inner.y
    and inner.y + inner.height <= outer.y + outer.height
}

// Each is in the window, holds all of its words, and is clear of the others.
fn expect_readable(tab: BrowserTab, width: Int, height: Int) {
  window = BoundingBox { x: 0.0, y: 0.0, width: F64(width), height: F64(height) }
  boxes = tab.bounding_boxes(css(overlays))
  for box in boxes {
    expect is_within(box, window) and boxes.count(other => other.overlaps(box)) == 1
  }

  for words in tab.bounding_boxes(css(":is({overlays}) :is(span, p)")) {
    expect boxes.any(box => is_within(words, box))
  }
}

// None covers a control, or has a part that could take a press from the sheet.
fn expect_out_of_the_way(tab: BrowserTab) {
  controls = tab.bounding_boxes(css(".app :is(button, input, select):not(.toast *)"))
  for box in tab.bounding_boxes(css(overlays)) {
    expect controls.filter(control => control.overlaps(box)) == []
  }

  sheet = tab.bounding_box(css(".sheet"))
  for part in tab.bounding_boxes(css("{overlays}, :is({overlays}) *")) {
    if not part.overlaps(sheet) { continue }
    (left, top) = (max(part.x - sheet.x, 0.0), max(part.y - sheet.y, 0.0))
    right = min(part.x + part.width - sheet.x, sheet.width)
    bottom = min(part.y + part.height - sheet.y, sheet.height)

    // This step fails if anything but the sheet is there.
    tab.point_at(css(".sheet"), (left + right) / 2.0, (top + bottom) / 2.0)
  }
}

// These run from the smallest to the widest that's laid out as a phone.
const upright_phones = [(320, 480), (360, 560), (375, 553), (390, 664), (430, 932), (576, 1280)]

// Phones either way up, a tablet and a laptop.
const windows_for_refusals = [(375, 553), (568, 320), (844, 390), (768, 1024), (1280, 800)]

test "on an upright phone, every message can be read, and leaves the buttons and the sheet free" {
  set_time_limit(5m)
  tab = refusing_phone(is_unsaved: each(false, true))
  for refusal in Refusal.all {
    provoke(tab, refusal)
    for (width, height) in upright_phones {
      tab.resize(width, height)
      scroll_to_top(tab)
      expect tab.is_visible(refusal.text)
      expect_out_of_the_way(tab)
      expect_readable(tab, width, height)
    }
  }
}

test "on an upright phone, the warning keeps the same rules, on any sheet and with any message" {
  set_time_limit(5m)
  (size, turned) =
    each(("Square", "Portrait"), ("24 × 36 in", "Portrait"), ("24 × 36 in", "Landscape"))
  is_unsaved = each(false, true)
  tab = touch_tab(375, 553)
  tab.type("Print size", size)
  tab.click(turned)
  tab.set_storage_full(is_unsaved)
  tab.type("Budget", "100")
  refusals: List<Refusal?> = [none, :no_paint, :no_outline]
  for refusal in refusals {
    if refusal is some(it) {
      tab.press(if it == :no_paint { "r" } else { "s" })
      tap_cell(tab, 700, 60)
    }

    for (width, height) in upright_phones {
      tab.resize(width, height)
      scroll_to_top(tab)
      expect tab.texts(css(".toast span")).first() == refusal?.text
      expect tab.is_visible(css(".too-small")) and tab.is_visible(unsaved) == is_unsaved
      expect_out_of_the_way(tab)
      expect_readable(tab, width, height)
    }
  }
}

test "on an upright phone, the warning is in sight all the way down to the budget's slider" {
  set_time_limit(3m)
  tab = touch_tab(375, 553)
  tab.set_storage_full(each(false, true))
  tab.type("Budget", "100")
  scroll_to_top(tab)
  while tab.bounding_box("Budget").y > 200.0 {
    expect_readable(tab, 375, 553)
    expect not tab.bounding_box(css(".coverage.short")).overlaps(tab.bounding_box("Budget"))
    tab.scroll_by(css("html"), 0.0, 40.0)
  }
}

test "in any window, a refusal replaces the last one, and leaves word of unsaved changes alone" {
  set_time_limit(5m)
  tab = refusing_phone(is_unsaved: true)
  for (width, height) in windows_for_refusals {
    tab.resize(width, height)
    for refusal in Refusal.all {
      provoke(tab, refusal)
      expect tab.texts(css(".toast span")) == [refusal.text] and tab.is_visible(unsaved)
      expect_readable(tab, width, height)
    }

    // The notice moves into a dialog while that's open.
    tab.click("Help")
    expect_readable(tab, width, height)
    tab.press("escape")
    expect_readable(tab, width, height)
  }
}

test "a refusal shows for five seconds of its own, however soon it follows the last" {
  set_time_limit(2m)
  tab = refusing_phone(is_unsaved: false)
  refusal = each(Refusal.tiny_bubble, Refusal.no_paint)
  wait(4s)
  provoke(tab, refusal)
  wait(4s)
  expect tab.texts(css(".toast span")) == [refusal.text]
  wait(2s)
  expect tab.count(css(".toast")) == 0
}
