import test_tabs { BrowserTab, css, open_tab }
import ./page_helpers {
  Drawn, count_colored, drawn, exact_tab, messages_shown, saved_circles, saved_svg, shows_refusal,
}

with test_tabs

test "changing a pot's color recolors its bubbles, and can be undone" {
  tab = open_tab("/")
  yellow = count_colored(tab, "#ffc93c")
  tab.type("This paint", "#123456")
  expect yellow > 20 and count_colored(tab, "#123456") == yellow
  tab.click("Undo")
  expect count_colored(tab, "#ffc93c") == yellow and tab.value("This paint") == "#ffc93c"
}

test "two pots can't be given the same color" {
  tab = open_tab("/")
  tab.type("This paint", "#f2473f")
  expect shows_refusal(tab, :same_color)
  expect tab.value("This paint") == "#ffc93c" and tab.is_disabled("Undo")
}

test "a scheme changes the paper and every color, but moves nothing" {
  tab = open_tab("/")
  before = drawn(tab, 1)
  tab.click("Print shop")
  expect drawn(tab, 1) == Drawn { ..before, color: "#d1273b" }
  expect tab.value("Paper") == "#f7efdf"
}

test "the keys and the slider keep the brush's size from 10 to 240, and it's no step to undo" {
  set_time_limit(2m)
  tab = exact_tab()
  expect sizes_after_pressing(tab, "[", 7) == ["60", "50", "40", "30", "20", "10", "10"]
  expect sizes_after_pressing(tab, "]", 24)[21..] == ["230", "240", "240"]

  tab.point_at("Brush size", tab.bounding_box("Brush size").width - 8.0, 8.0)
  tab.pointer_down()
  tab.point_at("Brush size", 0.0, 8.0)
  expect tab.texts(css(".toolbox .slider b")) == ["10"]
  tab.pointer_up()
  expect tab.value("Brush size") == "10" and tab.is_disabled("Undo")
}

fn sizes_after_pressing(tab: BrowserTab, key: Str, times: Size) -> List<Text> {
  List.filled_by(times, _ => {
    tab.press(key)
    tab.value("Brush size")
  })
}

test "each tool has its hint, and only Brush and Eraser have a size" {
  tab = exact_tab()
  for (tool, has_size, hint) in [
    ("Shape", false, "Drag around an outline, and let go to fill it."),
    ("Eraser", true, "Drag to take paint away. What's left fills again."),
    ("Pop", false, "Pop a bubble to refill its space. The rest stay put."),
    ("Recolor", false, "Press on a shape to give it the chosen paint."),
    ("Brush", true, "Drag to paint, and let go to watch it fill with bubbles."),
  ] {
    tab.click(tool)
    expect tab.is_enabled("Brush size") == has_size and tab.texts(css(".hint")) == [hint]
  }
}

fn chosen_schemes(tab: BrowserTab) -> List<Text> { tab.texts(css(".schemes [aria-pressed=true]")) }

test "the paper may match a paint, which is one step and leaves no scheme chosen" {
  set_time_limit(2m)
  tab = exact_tab()
  (file, circles) = (saved_svg(tab), saved_circles(tab))
  tab.type("Paper", "#ffc93c")
  expect saved_svg(tab).contains("background:rgb(255,201,60)") and saved_circles(tab) == circles
  expect messages_shown(tab) == [] and chosen_schemes(tab) == []

  tab.click("Undo")
  expect saved_svg(tab) == file and chosen_schemes(tab) == ["Midnight"] and tab.is_enabled("Redo")
  tab.click("Orchard")
  expect tab.is_disabled("Redo")
}
