// What each tool does. Recolor has a file of its own, recolor.tests.
import test_tabs { css, open_tab }
import ./page_helpers {
  Drawn, blank_tab, bubble_count, chosen_tool, click_bubble, count_colored, drag_along, drawn,
  exact_tab, hold_along, messages_shown, point_at, saved_circles, shows_refusal, stored_paint,
  stored_text,
}

with test_tabs

test "picking a color puts down Eraser or Pop, but not Shape or Recolor" {
  tab = open_tab("/")
  (before, after) =
    each(("Eraser", "Brush"), ("Pop", "Brush"), ("Shape", "Shape"), ("Recolor", "Recolor"))
  tab.click(before)
  tab.click("Paint 5")
  expect chosen_tool(tab) == after
}

test "with Shift held, a stroke is a straight line from where it began" {
  tab = blank_tab()
  hold_along(tab, [(100, 300), (400, 700)])
  tab.key_down("shift")
  point_at(tab, 700, 300)
  tab.pointer_up()
  line = tab.bounding_box(css(".wet .stroke"))
  expect line.height < 80.0 and line.width > 400.0
}

test "Shift doesn't straighten an outline" {
  tab = exact_tab()
  for button in ["Blank sheet", "Shape"] { tab.click(button) }
  tab.key_down("shift")
  drag_along(tab, [(100, 100), (500, 100), (500, 500), (100, 500)])
  expect stored_paint(tab).sum(run => run.right - run.left) == 160_000
  expect drawn(tab, 1) == Drawn { x: 300.0, y: 300.0, radius: 199.78, color: "#ffc93c" }
}

test "a click with the shape tool is explained, and isn't a step to undo" {
  tab = open_tab("/")
  tab.click("Shape")
  drag_along(tab, [(700, 60)])
  expect shows_refusal(tab, :no_outline)
  expect tab.is_disabled("Undo")
}

test "the eraser takes paint away, and the switch shows what's left" {
  tab = blank_tab()
  tab.click("Shape")
  drag_along(tab, [(100, 100), (500, 100), (500, 500), (100, 500)])
  expect drawn(tab, 1).is_about(300, 300, 200)
  tab.click("Eraser")
  tab.type("Brush size", "200")
  drag_along(tab, [(400, 50), (400, 550)])
  expect drawn(tab, 1).radius.is_near(100.0, 2.0) and drawn(tab, 1).x.is_near(200.0, 2.0)

  expect tab.count(css(".ground")) == 0
  tab.click("Show the paint beneath")
  (sheet, paint) =
    (tab.bounding_box(css(".sheet")), tab.bounding_box(css(".ground [fill^='#ffc93c']")))
  expect (paint.width / sheet.width).is_near(0.25, 0.005)
  expect (paint.height / sheet.height).is_near(0.5, 0.005)
}

test "a pop replaces its bubble with smaller ones, and leaves the others where they were" {
  tab = blank_tab()
  tab.type("Brush size", "200")
  drag_along(tab, [(200, 200)])
  tab.click("Paint 4")
  drag_along(tab, [(600, 600)])
  tab.click("Pop")
  drag_along(tab, [(600, 200)])
  expect bubble_count(tab) == 2

  other = [drawn(tab, 1), drawn(tab, 2)].first_where(it => it.color == "#f2473f")
  drag_along(tab, [(230, 180)])
  expect drawn(tab, 1) == other and drawn(tab, 2).radius < 70.0
  expect count_colored(tab, "#ffc93c") > 10 and count_colored(tab, "#f2473f") == 1
  tab.click("Undo")
  expect bubble_count(tab) == 2
}

test "in a full picture, a click pops the bubble under it and changes no other" {
  tab = open_tab("/")
  before = saved_circles(tab)
  target = drawn(tab, each(1, 40))
  tab.click("Pop")
  click_bubble(tab, target)

  after = saved_circles(tab)
  [gone] = before.filter(line => not after.has(line)) else panic("just one bubble goes")
  expect gone.contains("cx=\"{target.x}\" cy=\"{target.y}\"")
  expect after.size > before.size and after.size == bubble_count(tab)
}

test "Pop rings the bubble that it's over, and a click that misses does nothing" {
  set_time_limit(2m)
  tab = exact_tab()
  for button in ["Sunset sail", "Pop"] { tab.click(button) }
  before = stored_text(tab)

  // The tool's own small circle is drawn last, after any ring.
  ring = css(".cursor:not(:last-child)")
  point_at(tab, 297, 320)
  expect ["cx", "cy", "r"].filter_map(name => tab.attribute(ring, name))
    == ["296.97", "320.04", "154.23"]
  drag_along(tab, [(560, 60)])
  expect tab.count(ring) == 0 and stored_text(tab) == before and messages_shown(tab) == []
}

test "a bubble that's too small to refill stays, and the page says why" {
  tab = blank_tab()
  tab.type("Brush size", "10")
  tab.focus(css(".sheet"))
  for key in ["space", "space", "p"] { tab.press(key) }

  var counts = List<Int>()
  while not shows_refusal(tab, :tiny_bubble) and counts.size < 20 {
    counts.push(bubble_count(tab))
    tab.press("space")
  }

  expect 2 < counts.size < 20 and counts == counts.sorted() and counts.last() == bubble_count(tab)
  expect drawn(tab, bubble_count(tab)).radius >= 0.5

  // The refusal isn't a step to undo.
  for _ in 1..counts.size { tab.click("Undo") }
  expect bubble_count(tab) == 1
}
