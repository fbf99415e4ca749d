// Steps and questions for the page's tests. Places and sizes are in cells, from the top left of the
// sheet as it then is.
import json
import test_tabs { BoundingBox, BrowserTab, css, open_blank_tab, open_tab }
import ./circle { in_cells }
import ./runs { Run }
import ./stored { Stored }

pub table Refusal | text: Str {
  no_paint        | "There's no paint there to recolor."
  same_paint      | "That shape already has this paint."
  tiny_bubble     | "That bubble is too small to pop."
  no_outline      | "To fill a shape, drag all the way around its outline."
  same_color      | "Another pot already has that color."
}

pub const unsaved_notice = "Your changes couldn't be saved on this device."

// A first visit, after a click on one of the pictures to start from.
pub fn tab_showing(picture: Str) -> BrowserTab {
  tab = open_tab("/")
  tab.click(picture)
  tab
}

pub fn blank_tab() -> BrowserTab { tab_showing("Blank sheet") }

// A first visit, with the square sheet 800 pixels wide. The pointer then lands on exact cells.
pub fn exact_tab() -> BrowserTab {
  tab = open_tab("/")
  tab.resize(1600, 920)
  tab
}

pub fn touch_tab(width: Int, height: Int) -> BrowserTab {
  tab = open_blank_tab()
  tab.add_touch_screen()
  tab.resize(width, height)
  tab.visit("/")
  tab
}

pub fn scroll_to_top(tab: BrowserTab) {
  tab.scroll_by(css("html"), 0.0, -5000.0)
  expect tab.bounding_box(css("html")).y == 0.0
}

// Taps the middle of a box, whatever is there to take the tap. Unlike `tap`, it never scrolls.
pub fn tap_where(tab: BrowserTab, box: BoundingBox) {
  expect tab.bounding_box(css("html")).y == 0.0
  tab.finger_down(css("html"), box.x + box.width / 2.0, box.y + box.height / 2.0)
  tab.finger_up()
}

pub fn chosen_tool(tab: BrowserTab) -> Text {
  tab.texts(css(".tools [aria-pressed=true]")).join("")
}

pub fn is_chosen(tab: BrowserTab, button: Str) -> Bool {
  tab.attribute(button, "aria-pressed") == "true"
}

pub fn shows_refusal(tab: BrowserTab, refusal: Refusal) -> Bool { tab.is_visible(refusal.text) }

// The text of each message that's showing.
pub fn messages_shown(tab: BrowserTab) -> List<Text> { tab.texts(css(".toast span")) }

pub fn is_asking(tab: BrowserTab) -> Bool { tab.is_visible("Replace your poster?") }

pub fn tally(tab: BrowserTab) -> Text { tab.texts(css(".count")).join("") }

// The paper's left, top, width and height, as the drawing has them. The sheet's first cell is the
// first whole one on it.
fn view_box(tab: BrowserTab) -> List<F64> {
  text = tab.attribute(css(".overlay"), "viewBox") else panic("the sheet has a view box")
  text.words().list().filter_map(word => word.to_float())
}

pub fn sheet_cells(tab: BrowserTab) -> (F64, F64) {
  paper = view_box(tab)
  ((paper[0] + paper[2]).floor() - paper[0].ceil(), (paper[1] + paper[3]).floor() - paper[1].ceil())
}

// Where a place is, in pixels from the paper's top left.
fn pixels_to(tab: BrowserTab, x: Int, y: Int) -> (F64, F64) {
  paper = view_box(tab)
  scale = tab.bounding_box(css(".sheet")).width / paper[2]
  ((paper[0].ceil() - paper[0] + F64(x)) * scale, (paper[1].ceil() - paper[1] + F64(y)) * scale)
}

pub fn point_at(tab: BrowserTab, x: Int, y: Int) {
  (across, down) = pixels_to(tab, x, y)
  tab.point_at(css(".sheet"), across, down)
}

pub fn tap_cell(tab: BrowserTab, x: Int, y: Int) {
  (across, down) = pixels_to(tab, x, y)
  tab.finger_down(css(".sheet"), across, down)
  tab.finger_up()
}

// Presses at the first place and moves through the rest, without letting go.
pub fn hold_along(tab: BrowserTab, path: [(Int, Int)]) {
  for i, (x, y) in path {
    point_at(tab, x, y)
    if i == 0 { tab.pointer_down() }
  }
}

pub fn drag_along(tab: BrowserTab, path: [(Int, Int)]) {
  hold_along(tab, path)
  tab.pointer_up()
}

pub fn bubble_count(tab: BrowserTab) -> Int { tab.count(css(".bubbles circle")) }

pub fn count_colored(tab: BrowserTab, color: Str) -> Int {
  tab.count(css(".bubbles circle[fill^='{color}']"))
}

pub fn saved_svg(tab: BrowserTab) -> Text {
  tab.click("Save SVG")
  file = tab.downloads().last() else panic("a file is saved")
  file.text()
}

// Saves an SVG, and gives its line for each circle.
pub fn saved_circles(tab: BrowserTab) -> List<Text> {
  saved_svg(tab).lines().filter(line => line.contains("<circle")).map(line => Text(line))
}

pub fn stored_text(tab: BrowserTab) -> Text {
  tab.stored(:local, "poster") else panic("the poster is stored")
}

pub fn stored_paint(tab: BrowserTab) -> List<Run> { json.decode<Stored>(stored_text(tab)).paint }

pub data Drawn { x: F64, y: F64, radius: F64, color: Text }

// The bubble that's drawn at this rank, where 1 is the largest.
pub fn drawn(tab: BrowserTab, rank: Int) -> Drawn {
  target = css(".bubbles circle:nth-of-type({rank})")
  [x, y, radius] = ["cx", "cy", "r"].filter_map(name => tab.attribute(target, name)?.to_float())
    else panic("a bubble has a center and a radius")

  // A page writes a color with its opacity, as #rrggbbaa.
  (paper, color) = (view_box(tab), (tab.attribute(target, "fill") else "").first_bytes(7))
  Drawn { x, y, radius, color }.moved(-paper[0].ceil(), -paper[1].ceil())
}

// A length in cells as a whole number of ticks, which is the reverse of `in_cells`.
pub fn in_ticks(cells: F64) -> Int { (cells * 100.0).round().to_int_clamped() }

// The sums are made in ticks, so that they're exact and two bubbles can be compared by `==`.
pub fn Drawn.moved(self, across: F64, down: F64) -> Drawn {
  (x, y) = (in_ticks(@x) + in_ticks(across), in_ticks(@y) + in_ticks(down))
  Drawn { ..self, x: in_cells(x), y: in_cells(y) }
}

pub fn all_drawn(tab: BrowserTab) -> List<Drawn> {
  List.filled_by(bubble_count(tab), i => drawn(tab, i + 1))
}

pub fn click_bubble(tab: BrowserTab, bubble: Drawn) {
  drag_along(tab, [(bubble.x.round().to_int_clamped(), bubble.y.round().to_int_clamped())])
}

// The pointer lands on whole pixels and paint on whole cells, so this allows two cells.
pub fn Drawn.is_about(self, x: Int, y: Int, radius: Int) -> Bool {
  @x.is_near(F64(x), 2.0) and @y.is_near(F64(y), 2.0) and @radius.is_near(F64(radius), 2.0)
}
