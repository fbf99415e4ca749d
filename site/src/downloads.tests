import test_tabs { becomes_true, open_tab }
import ./page_helpers { blank_tab, drawn }

with test_tabs

test "the SVG has the bubbles that are on the sheet, in their present colors" {
  tab = open_tab("/")
  tab.type("Budget", "100")
  tab.click("Orchard")
  tab.click("Save SVG")
  [file] = tab.downloads() else panic("one file is saved")
  lines = file.text().lines()
  expect file.name == "bubbles.svg" and lines.size == 82 and lines[0].contains("rgb(29,43,36)")
  for rank in 1..=80 {
    it = drawn(tab, rank)
    expect lines.has(
      "  <circle cx=\"{it.x}\" cy=\"{it.y}\" r=\"{it.radius}\" fill=\"{it.color}\"/>"
    )
  }
}

test "a blank sheet can't be saved" {
  tab = blank_tab()
  expect tab.is_disabled("Save SVG") and tab.is_disabled("Save PNG")
}

test "the PNG is 3,200 pixels square" {
  tab = open_tab("/")
  tab.click("Save PNG")
  expect becomes_true(10s, () => tab.downloads().size == 1)
  file = tab.downloads()[0].body
  expect file[1..4] == "PNG".bytes and file.be32(16) == 3200 and file.be32(20) == 3200
}
