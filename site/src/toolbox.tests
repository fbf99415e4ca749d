import test_tabs { open_tab }
import ./page_helpers { Drawn, count_colored, drawn, shows_refusal }

with test_tabs

test "changing a pot's color recolors its bubbles, and can be undone" {
  tab = open_tab("/")
  yellow = count_colored(tab, "#ffc93c")
  tab.type("This paint", "#123456")
  expect yellow > 20 and count_colored(tab, "#123456") == yellow
  tab.click("Undo")
  expect count_colored(tab, "#ffc93c") == yellow and tab.value("This paint") == "#ffc93c"
}

test "two pots can't be given the same color" {
  tab = open_tab("/")
  tab.type("This paint", "#f2473f")
  expect shows_refusal(tab, :same_color)
  expect tab.value("This paint") == "#ffc93c" and tab.is_disabled("Undo")
}

test "a scheme changes the paper and every color, but moves nothing" {
  tab = open_tab("/")
  before = drawn(tab, 1)
  tab.click("Print shop")
  expect drawn(tab, 1) == Drawn { ..before, color: "#d1273b" }
  expect tab.value("Paper") == "#f7efdf"
}
