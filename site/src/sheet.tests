import test_tabs { BrowserTab, css, open_tab }
import ./examples { Example }
import ./page_helpers {
  blank_tab, bubble_count, drag_along, drawn, exact_tab, hold_along, point_at, saved_circles,
  tap_cell, touch_tab,
}
import ./sight_helpers { is_in_sight }

with test_tabs

test "a stroke shows while it's drawn, and turns into bubbles when it's let go" {
  tab = blank_tab()
  hold_along(tab, [(100, 300), (700, 300)])
  expect tab.count(css(".overlay .stroke")) == 1 and bubble_count(tab) == 0
  tab.pointer_up()
  expect tab.count(css(".overlay .stroke")) == 0 and bubble_count(tab) > 20
  expect drawn(tab, 1).y.is_near(300.0, 2.0) and drawn(tab, 1).radius.is_near(35.0, 1.0)
}

test "an interrupted stroke paints nothing" {
  tab = blank_tab()
  hold_along(tab, [(100, 300), (400, 300)])
  tab.press(each("escape", "ctrl+z", "e"))
  point_at(tab, 700, 300)
  tab.pointer_up()
  expect bubble_count(tab) == 0 and tab.count(css(".overlay .stroke")) == 0
}

test "a stroke that's let go beyond the sheet still counts" {
  tab = blank_tab()
  drag_along(tab, [(600, 300), (900, 300)])
  expect bubble_count(tab) > 10
}

// A test tab can't drag with the right button, so test/right_button.py does.
test "the right button paints nothing, and the keys don't save a blank sheet" {
  tab = exact_tab()
  tab.click("Blank sheet")
  point_at(tab, 100, 300)
  tab.right_click(css(".sheet"))
  expect tab.is_visible("Nothing is painted yet.")
  tab.press("ctrl+s")
  expect tab.downloads().is_empty()
}

test "a second finger neither bends nor ends the first one's stroke" {
  tab = touch_tab(424, 900)  // The sheet is then 400 pixels wide.
  tab.click("Blank sheet")
  tab.finger_down(css(".sheet"), 100.0, 100.0)
  tab.finger_down(css(".sheet"), 300.0, 300.0, finger: 2)
  tab.finger_move(css(".sheet"), 350.0, 300.0, finger: 2)
  tab.finger_up(finger: 2)
  expect bubble_count(tab) == 0
  tab.finger_up()
  expect bubble_count(tab) == 1 and drawn(tab, 1).is_about(200, 200, 35)
  expect not tab.overflows_horizontally(css("html"))
}

test "a touch that the browser takes back paints nothing, and the next one works" {
  tab = touch_tab(424, 900)  // The sheet is then 400 pixels wide.
  tab.click("Blank sheet")
  tab.finger_down(css(".sheet"), 100.0, 100.0)
  tab.cancel_touch()
  expect bubble_count(tab) == 0
  tab.tap(css(".sheet"))
  expect drawn(tab, 1).is_about(400, 400, 35)
}

test "a poster can be painted, popped, undone and saved with the keys alone" {
  tab = blank_tab()
  tab.focus(css(".sheet"))
  for key in ["7", "]", "right", "up", "up", "space", "space"] { tab.press(key) }
  expect drawn(tab, 1).is_about(420, 360, 40) and drawn(tab, 1).color == "#3a9bff"
  for key in ["p", "enter"] { tab.press(key) }
  expect bubble_count(tab) > 5
  tab.press("ctrl+z")
  expect bubble_count(tab) == 1
  tab.press("ctrl+shift+z")
  tab.press("ctrl+s")
  expect tab.downloads()[0].text().lines().size == bubble_count(tab) + 2 and bubble_count(tab) > 5
}

// Gives the sheet the focus afresh, and takes the tool from its middle to the nearest whole cell.
fn steer_to(tab: BrowserTab, x: F64, y: F64) {
  tab.focus("Help")
  tab.focus(css(".sheet"))
  for (at, back, forth) in [(x, "left", "right"), (y, "up", "down")] {
    cells = at.round().to_int_clamped() - 400
    key = if cells < 0 { back } else { forth }
    for _ in 0..cells.abs() / 20 { tab.press(key) }
    for _ in 0..cells.abs() % 20 { tab.press("shift+{key}") }
  }
}

test "the keys can take the tool to any cell, as the mouse can" {
  tab = blank_tab()

  // These go from edge to edge, and fall at every distance from an arrow's stride.
  for x in List.filled_by(20, i => 41 * i) + [800] {
    steer_to(tab, F64(x), F64(800 - x))
    expect tab.attribute(css(".cursor"), "cx") == "{x}"
    expect tab.attribute(css(".cursor"), "cy") == "{800 - x}"
  }
}

test "the keys can pop the smallest bubble" {
  tab = open_tab("/")
  (target, before) = (drawn(tab, 800), saved_circles(tab))
  tab.press("p")
  steer_to(tab, target.x, target.y)
  tab.press("space")
  after = saved_circles(tab)
  gone = before.filter(line => not after.has(line))
  expect gone.size == 1 and gone[0].contains("cx=\"{target.x}\" cy=\"{target.y}\"")
}

test "a mark from the keys is dropped when the focus leaves the sheet" {
  tab = blank_tab()
  tab.press_in(css(".sheet"), "space")
  expect tab.count(css(".overlay .stroke")) == 1
  tab.press("tab")
  expect tab.count(css(".overlay .stroke")) == 0 and bubble_count(tab) == 0
}

test "the header's buttons fit a small phone" {
  tab = touch_tab(340, 700)
  save = tab.bounding_box("Save SVG")
  expect save.x + save.width <= 340.0
}

// Phones either way up, a tablet, a laptop and a low window.
const windows_for_the_sheet = [
  (340, 600), (375, 553), (390, 664), (568, 320), (844, 390), (768, 1024), (1280, 800), (1100, 420),
]

test "the sheet has the paper's shape and fits the window, and upright so do the five tools" {
  set_time_limit(5m)
  tab = touch_tab(1280, 800)

  // Another tab makes the changes, so that this one isn't scrolled.
  other = open_tab("/")
  for (size, turned, shape) in [
    ("Square", "Portrait", 1.0),
    ("24 × 36 in", "Portrait", 24.0 / 36.0),
    ("A3", "Landscape", 420.0 / 297.0),
  ] {
    other.type("Print size", size)
    other.click(turned)
    for (width, height) in windows_for_the_sheet {
      tab.resize(width, height)
      sheet = tab.bounding_box(css(".sheet"))
      expect (sheet.width / sheet.height).is_near(shape, 0.001) and sheet.height > 200.0
      expect is_in_sight(tab, css(".sheet"), width, height)
      expect not tab.overflows_horizontally(css("html"))
      if height > width { expect is_in_sight(tab, css(".tools"), width, height) }
      expect not tab.overflows_horizontally(css(".tools"))
    }
  }
}

test "the foot of the longest sheet can be painted and popped by mouse, keys and touch" {
  set_time_limit(3m)
  tab = touch_tab(1280, 800)
  tab.type("Print size", "24 × 36 in")
  tab.click("Blank sheet")
  tab.type("Brush size", "100")
  for way in ["mouse", "keys", "touch"] {
    match way {
      "mouse" => drag_along(tab, [(400, 1140)])
      "keys" => {
        tab.focus(css(".sheet"))
        for _ in 0..27 { tab.press("down") }
        for _ in 0..2 { tab.press("space") }
      }
      else => tap_cell(tab, 400, 1140)
    }

    expect bubble_count(tab) == 1 and drawn(tab, 1).is_about(400, 1140, 50)
    tab.click("Pop")
    drag_along(tab, [(400, 1140)])
    expect bubble_count(tab) > 1
    for button in ["Undo", "Undo", "Brush"] { tab.click(button) }
  }
}

test "the keys stop at the sheet's corners, and stay on it when Undo makes it smaller" {
  tab = blank_tab()
  tab.type("Print size", "24 × 36 in")
  tab.click("Landscape")
  tab.focus(css(".sheet"))
  for (keys, x, y) in [(["left", "up"], "-200", "0"), (["right", "down"], "1000", "800")] {
    for _ in 0..61 {
      for key in keys { tab.press(key) }
    }

    expect tab.attribute(css(".cursor"), "cx") == x and tab.attribute(css(".cursor"), "cy") == y
  }

  for key in ["ctrl+z", "space", "space"] { tab.press(key) }
  expect drawn(tab, 1).x > 765.0
}

test "a line shows the margin, and a stroke is cut off at the usable cells" {
  set_time_limit(2m)
  tab = blank_tab()
  tab.type("Print size", "A4")
  expect tab.count(css(".margin")) == 0
  tab.type("Margin", "10")

  // The line is a pixel wide, and its box may take that in.
  (sheet, line) = (tab.bounding_box(css(".sheet")), tab.bounding_box(css(".margin")))
  gaps = [
    line.x - sheet.x,
    line.y - sheet.y,
    sheet.x + sheet.width - line.x - line.width,
    sheet.y + sheet.height - line.y - line.height,
  ]
  expect gaps.all(gap => gap.is_near(sheet.width * 10.0 / 210.0, 0.6))

  hold_along(tab, [(0, 100), (300, 100)])
  expect tab.attribute(css(".overlay svg:has(.stroke)"), "viewBox") == "39 -127 722 1054"
}

// How many marks are drawn as wet paint, and how many bubbles as bursting.
fn wet_and_bursting(tab: BrowserTab) -> (Int, Int) {
  (tab.count(css(".wet path")), tab.count(css(".burst")))
}

test "the first example is wet on a first visit, and a stored poster isn't" {
  tab = open_tab("/")
  expect wet_and_bursting(tab) == (Example.fish.marks().size, 0)
  tab.click("Orchard")
  tab.reload()
  expect wet_and_bursting(tab) == (0, 0)
}

test "wet paint and a burst outlast a setting, but not what may take their paint away" {
  set_time_limit(2m)
  (change, left) = each(
    ("Orchard", (1, 1)),
    ("Crisp", (1, 1)),
    ("the budget", (1, 1)),
    ("a mark", (1, 0)),
    ("a recoloring", (0, 0)),
    ("Landscape", (0, 0)),
    ("Undo", (0, 0)),
    ("another tab", (0, 0)),
  )

  tab = blank_tab()
  tab.focus(css(".sheet"))
  for key in ["space", "space", "p", "space"] { tab.press(key) }
  expect wet_and_bursting(tab) == (1, 1)
  match change {
    "the budget" => tab.type("Budget", "100")
    "a mark" => for key in ["4", "space", "space"] { tab.press(key) }
    "a recoloring" => for key in ["r", "4", "space"] { tab.press(key) }
    "another tab" => open_tab("/").click("Orchard")
    button => tab.click(button)
  }

  expect wet_and_bursting(tab) == left
}
