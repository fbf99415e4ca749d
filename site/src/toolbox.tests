import test_tabs { css, open_tab }
import ./page_helpers { Drawn, blank_tab, chosen_tool, count_colored, drag_along, drawn }

with test_tabs

test "changing a pot's color recolors its bubbles, and can be undone" {
  tab = open_tab("/")
  yellow = count_colored(tab, "#ffc93c")
  tab.type("This paint", "#123456")
  expect yellow > 20 and count_colored(tab, "#123456") == yellow
  tab.click("Undo")
  expect count_colored(tab, "#ffc93c") == yellow and tab.value("This paint") == "#ffc93c"
}

test "two pots can't be given the same color" {
  tab = open_tab("/")
  tab.type("This paint", "#f2473f")
  expect tab.is_visible("Another pot already has that color.")
  expect tab.value("This paint") == "#ffc93c" and tab.is_disabled("Undo")
}

test "a scheme changes the paper and every color, but moves nothing" {
  tab = open_tab("/")
  before = drawn(tab, 1)
  tab.click("Print shop")
  expect drawn(tab, 1) == Drawn { ..before, color: "#d1273b" }
  expect tab.value("Paper") == "#f7efdf"
}

test "picking a color puts down the eraser or the pin, but not Shape or Recolor" {
  tab = open_tab("/")
  (tool, then) =
    each(("Eraser", "Brush"), ("Pop", "Brush"), ("Shape", "Shape"), ("Recolor", "Recolor"))
  tab.click(tool)
  tab.click("Paint 5")
  expect chosen_tool(tab) == then
}

test "the eraser takes paint away, and the switch shows what's left" {
  tab = blank_tab()
  tab.click("Shape")
  drag_along(tab, [(100, 100), (500, 100), (500, 500), (100, 500)])
  expect drawn(tab, 1).is_about(300, 300, 200)
  tab.click("Eraser")
  tab.type("Brush size", "200")
  drag_along(tab, [(400, 50), (400, 550)])
  expect drawn(tab, 1).radius.is_near(100.0, 2.0) and drawn(tab, 1).x.is_near(200.0, 2.0)

  expect tab.count(css(".ground")) == 0
  tab.click("Show the paint beneath")
  (sheet, paint) =
    (tab.bounding_box(css(".sheet")), tab.bounding_box(css(".ground [fill^='#ffc93c']")))
  expect (paint.width / sheet.width).is_near(0.25, 0.005)
  expect (paint.height / sheet.height).is_near(0.5, 0.005)
}
