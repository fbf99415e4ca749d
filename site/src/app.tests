import test_tabs { css, open_tab }
import ./helpers { read_svg }
import ./page_helpers {
  all_drawn, blank_tab, bubble_count, click_bubble, count_colored, drag_along, drawn, is_chosen,
  saved_circles, saved_svg, tally,
}

with test_tabs

test "the page opens on a picture that's made of bubbles, with nothing to undo" {
  tab = open_tab("/")
  expect bubble_count(tab) == 800 and tally(tab) == "800 bubbles"
  expect tab.is_visible("200 to spare, for refilling the bubbles that you pop.")
  expect tab.is_disabled("Undo") and tab.is_disabled("Redo")
}

test "README.md's first poster comes out as it says" {
  set_time_limit(2m)
  tab = blank_tab()
  drag_along(tab, [(100, 400), (700, 400)])
  expect bubble_count(tab) > 20 and count_colored(tab, "#ffc93c") == bubble_count(tab)
  tab.click("Paint 4")
  drag_along(tab, [(400, 100), (400, 700)])
  expect count_colored(tab, "#f2473f") > 20

  before = saved_circles(tab)
  tab.click("Pop")
  click_bubble(tab, drawn(tab, 1))
  after = saved_circles(tab)
  expect before.count(line => not after.has(line)) == 1 and after.size > before.size

  tab.type("Print size", "A4")
  file = read_svg(saved_svg(tab))
  expect tab.downloads().all(it => it.name == "bubbles.svg")
  expect file.width == 210.0 and file.height == 297.0 and file.circles.size == bubble_count(tab)
}

test "a blank sheet invites a stroke, and a dab becomes a bubble of the brush's size and color" {
  tab = blank_tab()
  expect tally(tab) == "0 bubbles" and tab.is_visible(css(".invitation"))
  expect tab.is_visible("Nothing is painted yet.")
  tab.click("Paint 6")
  tab.type("Brush size", "200")
  drag_along(tab, [(680, 105)])
  expect drawn(tab, 1).is_about(680, 105, 100) and drawn(tab, 1).color == "#2fc99a"
  expect tally(tab) == "1 bubble" and not tab.is_visible(css(".invitation"))
}

test "the budget sets how many bubbles there are" {
  tab = open_tab("/")
  tab.type("Budget", "250")
  expect bubble_count(tab) == 200 and tally(tab) == "200 bubbles"
  expect tab.is_visible("50 to spare, for refilling the bubbles that you pop.")
  tab.click("Undo")
  expect bubble_count(tab) == 800 and tab.value("Budget") == "1000"
}

test "the share that is covered is the area of the drawn bubbles over the area of the paint" {
  tab = blank_tab()
  tab.click("Shape")
  drag_along(tab, [(100, 100), (700, 100), (700, 700), (100, 700)])
  tab.type("Budget", "50")
  expect bubble_count(tab) == 40
  area = all_drawn(tab).sum(bubble => bubble.radius.powi(2)) * 3.14159
  expect tab.texts(css(".covered")) == ["{(area / 3600.0).floor()}% of the paint is covered."]
}

test "a level of detail repacks the picture, and choosing it twice is one step" {
  tab = open_tab("/")
  before = drawn(tab, 1)
  tab.click("Loose")
  tab.click("Loose")
  expect is_chosen(tab, "Loose") and drawn(tab, 1).radius > before.radius
  tab.click("Undo")
  expect drawn(tab, 1) == before and tab.is_disabled("Undo")
}

test "when the gaps run out before the budget, the page points to the detail" {
  tab = open_tab("/")
  tab.click("Loose")
  spare = 1000 - bubble_count(tab)
  expect tab.is_visible("{spare} to spare. More detail can spend them on smaller gaps.")
}

test "starting from another picture can be undone and redone" {
  tab = open_tab("/")
  fish = drawn(tab, 1)
  tab.click("Sunset sail")
  sun = drawn(tab, 1)
  expect sun.color == "#ffc93c" and fish.color == "#f2473f"
  tab.click("Undo")
  expect drawn(tab, 1) == fish
  tab.click("Redo")
  expect drawn(tab, 1) == sun
}

test "clearing the sheet twice is one step" {
  tab = blank_tab()
  tab.click("Blank sheet")
  tab.click("Undo")
  expect bubble_count(tab) == 800
}

test "the chosen budget outlasts a mark, a level of detail, a scheme and another picture" {
  tab = open_tab("/")
  tab.type("Budget", "150")
  match each("a mark", "Crisp", "Orchard", "Lettering") {
    "a mark" => drag_along(tab, [(600, 60), (740, 60)])
    button => tab.click(button)
  }

  expect tab.value("Budget") == "150" and bubble_count(tab) == 120
}

test "pops never go over the budget, and the page says when it's spent" {
  tab = open_tab("/")
  tab.type("Budget", "50")
  tab.click("Pop")
  for _ in 0..6 { click_bubble(tab, drawn(tab, 1)) }
  expect bubble_count(tab) == 50
  expect tab.is_visible("It's all spent. Raise it to give pops a full refill.")
}

test "the help opens and closes" {
  tab = open_tab("/")
  tab.press("?")
  expect tab.is_visible("How it works")
  expect tab.has_text(css(".help"), "popping is best left until the painting is done")
  expect tab.has_text(css(".help"), "Paint that no longer fits is hidden and kept")
  expect tab.has_text(css(".help"), "press on a shape to give all of it that paint")
  expect tab.has_text(
    css(".help"),
    "other programs may ignore it. The PNG always has the paper's color.",
  )
  tab.click("Got it")
  expect not tab.is_visible("How it works")
}

test "the help opens at its beginning, though it's longer than the window" {
  tab = open_tab("/")
  tab.resize(390, 664)
  tab.click("Help")
  expect tab.bounding_box(css(".help h2", text: "How it works")).y > 0.0
  tab.press("escape")
  expect tab.is_focused("Help")
}

test "the shortcuts still work after a slider has been used" {
  tab = open_tab("/")
  tab.type("Budget", "100")
  tab.press_in("Budget", "ctrl+z")
  expect bubble_count(tab) == 800 and tab.value("Budget") == "1000"
}

test "random use neither breaks the page nor goes over the budget" {
  set_time_limit(3m)
  tab = open_tab("/")
  for _ in 0..6 {
    tab.run_random_steps(10)
    for button in ["Got it", "Keep it"] {
      if tab.is_visible(button) { tab.click(button) }
    }

    expect bubble_count(tab) <= (tab.value("Budget").to_int() else 0)
  }
}
