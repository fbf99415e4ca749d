// The chosen tool, and the mark that's being made with it. Nothing is painted until the mark ends.
import ./aiming { bubble_at }
import ./ground { Pot, bare }
import ./marks { Mark }
import ./messages
import ./point { Point }
import ./studio

pub table Tool | label: Str | hint: Str {
  brush        | "Brush"    | "Drag to paint, and let go to watch it fill with bubbles."
  shape        | "Shape"    | "Drag around an outline, and let go to fill it."
  eraser       | "Eraser"   | "Drag to take paint away. What's left fills again."
  pop          | "Pop"      | "Pop a bubble to refill its space. The rest stay put."
  recolor      | "Recolor"  | "Press on a shape to give it the chosen paint."
}

pub const thinnest = 10
pub const widest = 240
pub type Width = Int where thinnest <= it <= widest

// A move that's shorter than this, in cells, adds no point to a mark.
const least_move = 1.5

// Pop finds a bubble that it misses by this many cells, since some are tiny.
const pop_slop = 5.0

pub var tool = Tool.brush
pub var pot: Pot = 2
pub var width: Width = 70
pub var mark: Mark? = none

pub fn choose_tool(chosen: Tool) {
  @tool = chosen
  @mark = none
}

// Someone who picks a color means to paint with it.
pub fn choose_pot(chosen: Pot) {
  @pot = chosen
  if @tool is not (:shape | :recolor) { @tool = :brush }
}

pub fn set_width(wanted: Int) { @width = wanted.clamp(thinnest, widest) }

pub fn press(at: Point) {
  @mark = match @tool {
    :brush => Mark { style: :stroke(F64(@width)), ink: @pot, path: [at] }
    :shape => Mark { style: :shape, ink: @pot, path: [at] }
    :eraser => Mark { style: :stroke(F64(@width)), ink: bare, path: [at] }
    :pop => return pop_at(at)
    :recolor => return recolor_at(at)
  }
}

// The position in the foam of the bubble that a press here would pop.
pub fn target_at(point: Point) -> Size? { bubble_at(studio.current.foam, point, pop_slop) }

fn pop_at(point: Point) {
  index = target_at(point) else return
  if not studio.pop(index) { messages.refuse("That bubble is too small to pop.") }
}

fn recolor_at(point: Point) {
  sheet = studio.current.layout.sheet()
  studio.recolor(cell_at(point.x, sheet.right), cell_at(point.y, sheet.bottom), @pot) catch why {
    messages.refuse(match why {
      :no_paint => "There's no paint there to recolor."
      :same_paint => "That shape already has this paint."
    })
  }
}

// A column or a row. The keys stop right on the sheet's far edge, which goes with its last cell.
fn cell_at(position: F64, far_edge: Int) -> Int {
  if position == F64(far_edge) { return far_edge - 1 }
  position.floor().to_int() else panic("the tool is at a finite place")
}

pub fn drag(to: Point, is_straight: Bool) {
  if edit @mark is some(mark) {
    if is_straight and mark.style != :shape { mark.path.truncate(1) }
    if (to - mark.path[mark.path.size - 1]).length() >= least_move { mark.path.push(to) }
  }
}

pub fn lift() {
  made = @mark.take() else return
  if not studio.paint(made) and made.style == :shape and made.path.size < 3 {
    messages.refuse("To fill a shape, drag all the way around its outline.")
  }
}

pub fn cancel() { @mark = none }
