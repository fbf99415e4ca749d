// Steps and questions for the page's tests. Places and sizes are in cells.
import test_tabs { BrowserTab, css, open_tab }

pub fn blank_tab() -> BrowserTab {
  tab = open_tab("/")
  tab.click("Blank sheet")
  tab
}

pub fn tally(tab: BrowserTab) -> Text { tab.texts(css(".count")).join("") }

pub fn point_at(tab: BrowserTab, x: Int, y: Int) {
  scale = tab.bounding_box(css(".sheet")).width / 800.0
  tab.point_at(css(".sheet"), F64(x) * scale, F64(y) * scale)
}

// Presses at the first place and moves through the rest, without letting go.
pub fn hold_along(tab: BrowserTab, path: [(Int, Int)]) {
  for i, (x, y) in path {
    point_at(tab, x, y)
    if i == 0 { tab.pointer_down() }
  }
}

pub fn drag_along(tab: BrowserTab, path: [(Int, Int)]) {
  hold_along(tab, path)
  tab.pointer_up()
}

pub fn bubble_count(tab: BrowserTab) -> Int { tab.count(css(".bubbles circle")) }

pub fn count_colored(tab: BrowserTab, color: Str) -> Int {
  tab.count(css(".bubbles circle[fill^='{color}']"))
}

pub fn saved_svg(tab: BrowserTab) -> Text {
  tab.click("Save SVG")
  file = tab.downloads().last() else panic("a file is saved")
  file.text()
}

// Saves an SVG, and gives its line for each circle.
pub fn saved_circles(tab: BrowserTab) -> List<Text> {
  saved_svg(tab).lines().filter(line => line.contains("<circle")).map(line => Text(line))
}

pub data Drawn { x: F64, y: F64, radius: F64, color: Text }

// The bubble that's drawn at this rank, where 1 is the largest.
pub fn drawn(tab: BrowserTab, rank: Int) -> Drawn {
  target = css(".bubbles circle:nth-of-type({rank})")
  [x, y, radius] = ["cx", "cy", "r"].filter_map(name => tab.attribute(target, name)?.to_float())
    else panic("a bubble has a center and a radius")

  // A page writes a color with its opacity, as #rrggbbaa.
  Drawn { x, y, radius, color: (tab.attribute(target, "fill") else "").first_bytes(7) }
}

// The pointer lands on whole pixels and paint on whole cells, so this allows two cells.
pub fn Drawn.is_about(self, x: Int, y: Int, radius: Int) -> Bool {
  @x.is_near(F64(x), 2.0) and @y.is_near(F64(y), 2.0) and @radius.is_near(F64(radius), 2.0)
}
