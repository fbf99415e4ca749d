import test_tabs { open_tab }
import ./page_helpers { blank_tab, bubble_count, drawn, hold_along }

with test_tabs

test "a reload brings back the poster as it was last seen, even after Undo" {
  tab = open_tab("/")
  tab.click("Lettering")
  tab.type("Budget", "200")
  largest = drawn(tab, 1)
  tab.click("Porcelain")
  tab.click("Undo")
  tab.reload()
  expect bubble_count(tab) == 160 and drawn(tab, 1) == largest and tab.value("Budget") == "200"
}

test "a step that's redone is kept too" {
  tab = blank_tab()
  tab.click("Undo")
  tab.click("Redo")
  tab.reload()
  expect bubble_count(tab) == 0
}

test "a blank sheet stays blank after a reload" {
  tab = blank_tab()
  tab.reload()
  expect bubble_count(tab) == 0
}

test "two tabs take turns on one poster, and neither can undo the other's work" {
  (first, second) = (open_tab("/"), open_tab("/"))
  first.type("Budget", "100")
  expect bubble_count(second) == 80
  second.click("Orchard")
  expect drawn(first, 1).color == "#c2553d" and bubble_count(first) == 80
  expect first.is_disabled("Undo") and second.is_enabled("Undo")
}

test "a stroke that's under way lands on the poster that another tab has just made" {
  (first, second) = (open_tab("/"), open_tab("/"))
  hold_along(first, [(700, 60)])
  second.click("Blank sheet")
  second.type("Budget", "100")
  first.pointer_up()
  for tab in [first, second] {
    expect bubble_count(tab) == 1 and drawn(tab, 1).is_about(700, 60, 35)
    expect tab.value("Budget") == "100"
  }
}

test "if what's stored can't be read, the page starts afresh" {
  tab = open_tab("/")
  tab.store(:local, "poster", `{"paint": 7}`)
  tab.reload()
  expect bubble_count(tab) == 800
}

test "the page goes on working when the browser's storage is full" {
  tab = open_tab("/")
  tab.set_storage_full(true)
  tab.type("Budget", "100")
  expect bubble_count(tab) == 80
}
