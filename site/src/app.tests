import test_tabs { css, open_tab }
import ./page_helpers { bubble_count, drag_along, drawn }

with test_tabs

test "the page opens on a picture that's made of bubbles" {
  expect bubble_count(open_tab("/")) == 800
}

test "a dab becomes a bubble of the brush's size and color" {
  tab = open_tab("/")
  tab.click("Paint 6")
  tab.type("Brush size", "200")
  drag_along(tab, [(680, 105)])
  expect drawn(tab, 1).is_about(680, 105, 100) and drawn(tab, 1).color == "#2fc99a"
}
