// The Recolor tool, on the page.
import test_tabs { BrowserTab, css, open_tab }
import ./helpers { attribute }
import ./page_helpers {
  Drawn, all_drawn, blank_tab, bubble_count, click_bubble, count_colored, drag_along, drawn,
  exact_tab, is_asking, saved_circles, saved_svg, shows_refusal, stored_paint, tab_showing,
  touch_tab,
}
import ./point { Point }
import ./sight_helpers { is_in_sight }

with test_tabs

const cream = "#fff3d6"
const yellow = "#ffc93c"
const red = "#f2473f"
const pink = "#ff7eb6"
const green = "#2fc99a"
const blue = "#3a9bff"

fn recolor(tab: BrowserTab, pot: Int, x: Int, y: Int) {
  tab.click("Recolor")
  tab.click("Paint {pot}")
  drag_along(tab, [(x, y)])
}

// The place of a circle in a saved file.
fn center_of(line: Str) -> Point {
  [x, y] = ["cx", "cy"].filter_map(name => attribute(line, name).to_float())
    else panic("a circle has a center")
  Point { x, y }
}

test "recoloring one cloud changes only its colors in the saved file, and is one step" {
  set_time_limit(2m)
  tab = tab_showing("Sunset sail")
  (file, before, greens) = (saved_svg(tab), saved_circles(tab), count_colored(tab, green))
  recolor(tab, 6, 762, 120)
  expect count_colored(tab, pink) == 32 and count_colored(tab, green) == greens + 15
  expect tab.is_disabled("Brush size") and tab.count(css(".wet path")) == 0

  after = saved_circles(tab)
  expect after.size == 800 and after.count(line => not before.has(line)) == 15
  expect after
    == before.map(line => if center_of(line).x > 600.0 { line.replace(pink, green) } else { line })
  tab.click("Undo")
  expect saved_svg(tab) == file
}

fn is_in_smaller_sail(center: Point) -> Bool { center.x > 640.0 and 220.0 < center.y < 485.0 }

test "a recoloring keeps a pop's refill, goes to another tab and a reload, and colors later pops" {
  set_time_limit(3m)
  (tab, other) = (tab_showing("Sunset sail"), open_tab("/"))
  tab.click("Pop")
  drag_along(tab, [(297, 320)])
  (popped, spare) = (saved_circles(tab), tab.texts(css(".count, .spare")))
  recolor(tab, 4, 691, 432)
  after = saved_circles(tab)
  expect popped.size > 800 and after.count(line => not popped.has(line)) == 43
  expect after == popped.map(line => if is_in_smaller_sail(center_of(line)) {
    line.replace(cream, red)
  } else {
    line
  })

  expect count_colored(tab, cream) > 43 and tab.texts(css(".count, .spare")) == spare
  tab.reload()
  expect saved_circles(tab) == after and saved_circles(other) == after

  tab.click("Pop")
  click_bubble(
    tab,
    all_drawn(tab).first_where(it => is_in_smaller_sail(Point { x: it.x, y: it.y }))
      else panic("the sail has bubbles"),
  )
  refill = saved_circles(tab).filter(line => not after.has(line))
  expect refill.size > 1 and refill.all(line => line.contains(red))
}

test "a refused recoloring is explained, and is neither a step nor own work, as a real one is" {
  set_time_limit(2m)
  tab = open_tab("/")
  fish = saved_svg(tab)
  tab.click("Sunset sail")
  recolor(tab, 5, 560, 60)
  expect shows_refusal(tab, :no_paint) and not shows_refusal(tab, :same_paint)
  drag_along(tab, [(762, 120)])
  expect shows_refusal(tab, :same_paint)
  tab.click("Undo")
  expect saved_svg(tab) == fish

  tab.click("Redo")
  tab.click("Blank sheet")
  expect not is_asking(tab) and bubble_count(tab) == 0
  tab.click("Undo")
  recolor(tab, 1, 762, 120)
  tab.click("Blank sheet")
  expect is_asking(tab)
}

test "a press in a gap recolors its half of a cut stroke, beneath the bubbles too, and for good" {
  set_time_limit(3m)
  tab = exact_tab()
  tab.click("Blank sheet")
  tab.type("Brush size", "100")
  drag_along(tab, [(100, 400), (700, 400)])
  tab.click("Eraser")
  tab.type("Brush size", "40")
  drag_along(tab, [(400, 300), (400, 500)])

  bubbles = all_drawn(tab)
  gap = List.filled_by(250, i => 100 + i).first_where(x => {
    bubbles.all(it => (it.x - F64(x)).hypot(it.y - 352.0) > it.radius + 0.5)
  }) else panic("there's a gap")

  tab.click("Show the paint beneath")
  recolor(tab, 7, gap, 352)
  (left, right) = (
    tab.bounding_box(css(".ground [fill^='{blue}']")),
    tab.bounding_box(css(".ground [fill^='{yellow}']")),
  )
  expect left.width == 330.0 and right.width == 330.0 and right.x - left.x == 370.0

  for detail in ["Balanced", "Crisp"] {
    tab.click(detail)
    expect stored_paint(tab).all(run => run.pot == if run.left < 400 { 7 } else { 2 })
    expect saved_circles(tab)
      .all(line => line.contains(if center_of(line).x < 400.0 { blue } else { yellow }))
    expect count_colored(tab, blue) > 20 and count_colored(tab, yellow) > 20
  }
}

test "paint that the margin hides can't be pressed on, and keeps its color" {
  set_time_limit(3m)
  tab = blank_tab()
  tab.type("Print size", "A4")
  tab.type("Brush size", "100")
  drag_along(tab, [(10, 565), (790, 565)])
  tab.type("Margin", "21")
  recolor(tab, 7, 40, 565)
  expect shows_refusal(tab, :no_paint) and count_colored(tab, blue) == 0
  drag_along(tab, [(400, 565)])
  expect bubble_count(tab) > 20 and count_colored(tab, blue) == bubble_count(tab)

  tab.type("Margin", "0")
  (blues, others) =
    (stored_paint(tab).filter(run => run.pot == 7), stored_paint(tab).filter(run => run.pot != 7))
  expect blues.size == 100 and blues.all(run => run.left == 80 and run.right == 720)
  expect others.size == 200
    and others.all(run => run.pot == 2 and (run.right == 80 or run.left == 720))
}

test "a dab can be recolored by the keys, and by touch on a phone" {
  set_time_limit(2m)
  tab = touch_tab(1280, 800)
  tab.click("Blank sheet")
  tab.type("Brush size", "100")
  drag_along(tab, [(400, 400)])
  dab = drawn(tab, 1)
  for key in ["r", "4", "space"] { tab.press(key) }
  expect all_drawn(tab) == [Drawn { ..dab, color: red }] and dab.is_about(400, 400, 50)

  tab.resize(390, 664)
  sheet_and_tools = css(".sheet, .tools button")
  expect tab.bounding_boxes(sheet_and_tools).size == 6
  expect is_in_sight(tab, sheet_and_tools, 390, 664)
  tab.tap("Paint 6")
  tab.tap(css(".sheet"))
  expect all_drawn(tab) == [Drawn { ..dab, color: green }]
}

test "dragging on recolors no other shape, and paints nothing" {
  set_time_limit(2m)
  tab = tab_showing("Sunset sail")
  recolor(tab, 6, 762, 120)
  clicked = stored_paint(tab)
  tab.click("Undo")
  drag_along(tab, [(762, 120), (691, 432), (560, 60), (297, 320)])
  expect stored_paint(tab) == clicked and not shows_refusal(tab, :no_paint)
}

test "the keys recolor from the sheet's very corners, and by the cell that the tool is on" {
  set_time_limit(2m)
  tab = blank_tab()
  tab.type("Print size", "24 × 36 in")
  tab.click("Landscape")
  tab.type("Brush size", "40")
  tab.focus(css(".sheet"))
  for way in [["left", "up"], ["right", "down"]] {
    for _ in 0..61 {
      for key in way { tab.press(key) }
    }

    for key in ["b", "2", "space", "space", "r", "4", "space"] { tab.press(key) }
    expect stored_paint(tab).all(run => run.pot == 4)
  }

  // The dab's last row begins at column 980, and the cell before that is bare.
  for key in ["left", "7", "space", "shift+left", "6"] { tab.press(key) }
  expect not shows_refusal(tab, :no_paint)
  tab.press("space")
  expect shows_refusal(tab, :no_paint)
  expect stored_paint(tab).all(run => run.pot == if run.left < 0 { 4 } else { 7 })
}
