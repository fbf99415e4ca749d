import test_tabs { BrowserTab, css, open_tab }
import ./page_helpers {
  Drawn, all_drawn, blank_tab, bubble_count, chosen_tool, click_bubble, drag_along, drawn,
  hold_along, in_ticks, is_asking, is_chosen, saved_circles, saved_svg, sheet_cells, stored_paint,
  stored_text, tab_showing,
}

with test_tabs

fn says_kept(tab: BrowserTab) -> Bool {
  tab.is_visible("Some paint lies outside this size or margin. It's kept.")
}

fn settings(tab: BrowserTab) -> Text {
  turned = tab.texts(css(".print [aria-pressed=true]")).join("")
  "{tab.value("Print size")} {turned} {tab.value("Margin")}"
}

fn moved(bubbles: [Drawn], across: F64, down: F64) -> List<Drawn> {
  bubbles.map(it => it.moved(across, down))
}

test "a design keeps its bubbles and stays centered on a larger sheet, and Undo goes back" {
  set_time_limit(3m)
  tab = open_tab("/")
  expect settings(tab) == "square Portrait 0"
  tab.click("Pop")
  click_bubble(tab, drawn(tab, 1))
  (first, file) = (all_drawn(tab), saved_svg(tab))
  tab.type("Print size", "A3")
  expect sheet_cells(tab) == (800.0, 1130.0) and all_drawn(tab) == moved(first, 0.0, 165.0)
  tab.click("Landscape")
  expect sheet_cells(tab) == (1130.0, 800.0) and all_drawn(tab) == moved(first, 165.0, 0.0)
  tab.type("Print size", "Square")
  expect saved_svg(tab) == file and settings(tab) == "square Landscape 0"
  for _ in 0..3 { tab.click("Undo") }
  expect settings(tab) == "square Portrait 0" and saved_svg(tab) == file and first.size > 800
}

test "paint that's off the sheet is kept through the eraser and a reload, and comes back" {
  set_time_limit(2m)
  tab = blank_tab()
  tab.type("Print size", "A3")
  tab.type("Brush size", "80")
  drag_along(tab, [(400, 60)])
  (high_paint, high) = (stored_paint(tab), drawn(tab, 1))
  drag_along(tab, [(400, 565)])
  middle = all_drawn(tab).filter(bubble => bubble != high)
  expect high.is_about(400, 60, 40) and not says_kept(tab)

  tab.click("Landscape")
  expect all_drawn(tab) == moved(middle, 165.0, -165.0) and drawn(tab, 1).is_about(565, 400, 40)
  expect says_kept(tab)
  tab.click("Eraser")
  tab.type("Brush size", "240")
  drag_along(tab, [(565, 400)])
  tab.click("Show the paint beneath")
  expect bubble_count(tab) == 0 and tab.count(css(".ground path[d^='M']")) == 0
  tab.click("Reef fish")
  tab.click("Keep it")

  tab.reload()
  expect says_kept(tab) and settings(tab) == "a3 Landscape 0"
  tab.click("Portrait")
  expect stored_paint(tab) == high_paint and all_drawn(tab) == [high] and not says_kept(tab)
}

// On A4, a cell is 0.2625 mm wide, and the sheet begins 0.1875 mm from the top.
fn clears_10_mm_on_a4(it: Drawn) -> Bool {
  (x, y, radius) = (it.x * 0.2625, it.y * 0.2625 + 0.1875, it.radius * 0.2625)
  min(min(x, 210.0 - x), min(y, 297.0 - y)) - radius >= 10.0
}

test "no bubble is in the margin, even after a pop beside it, and Undo brings back the old ones" {
  set_time_limit(3m)
  tab = tab_showing("Sunset sail")
  tab.type("Print size", "A4")
  unframed = saved_svg(tab)
  expect not says_kept(tab)
  tab.type("Margin", "10")
  framed = all_drawn(tab)
  expect framed.size == 800 and framed.all(clears_10_mm_on_a4) and says_kept(tab)
  tab.click("Undo")
  expect saved_svg(tab) == unframed and not says_kept(tab)

  tab.click("Redo")
  target = framed.filter(it => it.radius > 5.0).min_by(it => in_ticks(it.x - it.radius))
    else panic("some are wide")
  tab.click("Pop")
  click_bubble(tab, target)
  popped = all_drawn(tab)
  expect framed.filter(it => not popped.has(it)) == [target] and target.x - target.radius < 40.0
  expect popped.size > 800 and popped.all(clears_10_mm_on_a4)
}

test "a stroke stops at the margin, and leaves nothing there to reveal" {
  set_time_limit(2m)
  tab = open_tab("/")
  tab.type("Print size", "A4")
  tab.type("Margin", "21")
  expect says_kept(tab)
  tab.click("Blank sheet")
  expect bubble_count(tab) == 0 and settings(tab) == "a4 Portrait 21" and not says_kept(tab)
  tab.type("Brush size", "100")
  drag_along(tab, [(10, 565), (790, 565)])
  (paint, bubbles) = (stored_paint(tab), saved_circles(tab))
  expect paint.size == 100 and paint.all(run => run.left == 80 and run.right == 720)
  expect not says_kept(tab)
  tab.type("Margin", "0")
  expect stored_paint(tab) == paint and saved_circles(tab) == bubbles
}

test "the settings go with the poster to another tab, and through Undo, Redo and a reload" {
  (tab, other) = (blank_tab(), open_tab("/"))
  tab.type("Print size", "Letter")
  tab.click("Landscape")
  tab.click("Landscape")
  tab.type("Margin", "30")
  expect settings(other) == "letter Landscape 30" and sheet_cells(other) == (1034.0, 800.0)
  for earlier in ["letter Landscape 0", "letter Portrait 0", "square Portrait 0"] {
    tab.press_in("Print size", "ctrl+z")
    expect settings(tab) == earlier and settings(other) == earlier
  }

  tab.click("Redo")
  tab.reload()
  expect settings(tab) == "letter Portrait 0"
}

test "a stroke that's under way keeps to the margin that another tab has just set" {
  set_time_limit(2m)
  (tab, other) = (blank_tab(), open_tab("/"))
  hold_along(tab, [(10, 400), (790, 400)])
  other.type("Print size", "A4")
  other.type("Margin", "21")
  tab.pointer_up()
  expect bubble_count(other) > 0 and not says_kept(other)
  expect stored_paint(tab).all(run => run.left == 80 and run.right == 720)
}

test "a whole drag of the margin is one step, and the places that it passes hide nothing" {
  set_time_limit(2m)
  tab = open_tab("/")
  tab.resize(1280, 900)
  (before, width) = (saved_svg(tab), tab.bounding_box("Margin").width)
  for end in [8.0, width / 2.0] {
    expect tab.is_disabled("Undo") and saved_svg(tab) == before
    tab.point_at("Margin", 8.0, 8.0)
    tab.pointer_down()
    tab.point_at("Margin", width - 8.0, 8.0)
    expect tab.texts(css(".print .slider b")) == ["30 mm"]
    tab.point_at("Margin", end, 8.0)
    tab.pointer_up()
  }

  expect settings(tab) == "square Portrait 15" and says_kept(tab)
  tab.click("Undo")
  expect tab.is_disabled("Undo") and saved_svg(tab) == before
}

test "a poster that was stored before there were sizes is square, and asks just as it did" {
  set_time_limit(2m)
  tab = tab_showing("Sunset sail")
  is_own_work = each(false, true)
  if is_own_work {
    tab.focus(css(".sheet"))
    for key in ["space", "right", "space", "p", "space"] { tab.press(key) }
  }

  (before, text) = (saved_svg(tab), stored_text(tab))
  old_text = text.replace(`,"layout":{"size":"square","orientation":"portrait","margin":0}`, "")
  expect not old_text.contains("layout")
  tab.type("Print size", "A2")
  tab.store(:local, "poster", old_text)
  tab.reload()
  expect settings(tab) == "square Portrait 0" and saved_svg(tab) == before
  tab.click("Blank sheet")
  expect is_asking(tab) == is_own_work
}

test "starting again asks about hidden paint, clears it, and puts the example in the middle" {
  set_time_limit(3m)
  tab = open_tab("/")
  fish = all_drawn(tab)
  tab.type("Print size", "24 × 36 in")
  tab.click("Blank sheet")
  tab.type("Brush size", "100")
  drag_along(tab, [(400, 1140)])
  tab.click("Landscape")
  expect bubble_count(tab) == 0 and says_kept(tab)
  tab.click("Reef fish")
  tab.click("Replace")
  expect settings(tab) == "inches_24_by_36 Landscape 0" and not says_kept(tab)
  tab.click("Portrait")
  expect all_drawn(tab) == moved(fish, 0.0, 200.0)
}

test "the notice of kept paint moves neither the sheet nor a control" {
  set_time_limit(3m)
  tab = open_tab("/")
  (width, height) = each((340, 600), (390, 664), (768, 1024), (1280, 800))
  tab.resize(width, height)
  before = tab.bounding_boxes(css(".sheet, .panel, button, input, select"))

  // Another tab makes the change, so that this one isn't scrolled.
  open_tab("/").type("Margin", "30")
  expect says_kept(tab)
  expect tab.bounding_boxes(css(".sheet, .panel, button, input, select")) == before
}

test "the shortcuts still work after a size has been chosen, and the arrows choose another" {
  tab = blank_tab()
  tab.type("Print size", "A3")
  tab.focus("Print size")
  expect tab.bounding_box("Print size").width > 0.0  // Only a real browser picks options by key.
  for key in ["s", "1", "down"] { tab.press(key) }
  expect chosen_tool(tab) == "Shape"
  expect is_chosen(tab, "Paint 1") and settings(tab) == "a2 Portrait 0"
  tab.press("ctrl+z")
  expect settings(tab) == "a3 Portrait 0"
}
