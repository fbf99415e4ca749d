// A poster as an SVG file that has nothing in it but circles. The paper is the root's background,
// so a cutter or a drawing program finds no shape for it.
import markup
import ./area { square_cells }
import ./circle { in_cells }
import ./foam { Bubble }
import ./paints { Paints }

pub fn svg_of(bubbles: [Bubble], paints: Paints) -> Text {
  var circles = List<Html>()
  for bubble in bubbles {
    (circle, color) = (bubble.circle, "{paints.color(bubble.pot)}")
    (x, y, radius) = (in_cells(circle.x), in_cells(circle.y), in_cells(circle.radius))
    circles.push("  <circle cx=\"{x}\" cy=\"{y}\" r=\"{radius}\" fill=\"{color}\"/>\n")
  }

  (size, paper) = (square_cells, paints.paper)
  file: Html = """
    <svg xmlns="http://www.w3.org/2000/svg" width="{size}" height="{size}" viewBox="0 0 {size} {size}" style="background:rgb({paper.red()},{paper.green()},{paper.blue()})">
    {circles}</svg>

    """
  file.text()
}
