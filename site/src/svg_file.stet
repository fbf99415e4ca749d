// A poster as an SVG file that has nothing in it but circles. The paper is the root's background,
// so a cutter or a drawing program finds no shape for it. A browser has to be told to print that.
import markup
import ./circle { cell_ticks, in_cells }
import ./foam { Bubble }
import ./layout { Layout }
import ./paints { Paints }

// Circles are placed from the sheet's top left, which keeps their numbers exact. So the view box
// begins a little before 0 if the paper has a sliver of a cell at each end.
pub fn svg_of(bubbles: [Bubble], paints: Paints, layout: Layout) -> Text {
  (sheet, frame) = (layout.sheet(), layout.paper())
  var circles = List<Html>()
  for bubble in bubbles {
    (circle, color) = (bubble.circle, "{paints.color(bubble.pot)}")
    x = in_cells(circle.x - sheet.left * cell_ticks)
    y = in_cells(circle.y - sheet.top * cell_ticks)
    radius = in_cells(circle.radius)
    circles.push("  <circle cx=\"{x}\" cy=\"{y}\" r=\"{radius}\" fill=\"{color}\"/>\n")
  }

  (width, height) = layout.millimeters()
  (left, top, paper) = (frame.x - F64(sheet.left), frame.y - F64(sheet.top), paints.paper)
  file: Html = """
    <svg xmlns="http://www.w3.org/2000/svg" width="{width}mm" height="{height}mm" viewBox="{left} {top} {frame.width} {frame.height}" style="background:rgb({paper.red()},{paper.green()},{paper.blue()});print-color-adjust:exact">
    {circles}</svg>

    """
  file.text()
}
