// Grounds, circles and posters for the tests. Their sizes are given in cells.
import ./area { square_sheet }
import ./circle { Circle, cell_ticks }
import ./disc { Disc }
import ./ground { Ground, Ink }
import ./marks { Mark }
import ./paints { Scheme }
import ./point { Point }
import ./poster { Budget, Poster }

pub fn circle_at(x: Int, y: Int, radius: Int) -> Circle {
  Circle { x: x * cell_ticks, y: y * cell_ticks, radius: radius * cell_ticks }
}

pub fn paint_box(edit ground: Ground, left: Int, top: Int, right: Int, bottom: Int, ink: Ink) {
  for row in top..bottom {
    for column in left..right { ground.paint(column, row, ink) }
  }
}

pub fn box(left: Int, top: Int, right: Int, bottom: Int) -> Ground {
  var ground = Ground(square_sheet)
  paint_box(edit ground, left, top, right, bottom, 1)
  ground
}

pub fn stroke(ink: Ink, width: Int, path: [(Int, Int)]) -> Mark {
  points = path.map(((x, y)) => Point { x: F64(x), y: F64(y) })
  Mark { style: :stroke(F64(width)), ink, path: points }
}

// Whether two circles are within a twentieth of a cell of touching.
pub fn are_touching(a: Circle, b: Circle) -> Bool {
  (F64(a.x - b.x).hypot(F64(a.y - b.y)) - F64(a.radius + b.radius)).abs() <= 5.0
}

// What a printer makes of an SVG. This is all in millimeters, from the paper's top left.
pub data Printed { width: F64, height: F64, circles: List<Disc> }

pub fn read_svg(text: Str) -> Printed {
  lines = text.lines()
  [width, height] = ["width", "height"].filter_map(
    name => attribute(lines[0], name).strip_suffix("mm")?.to_float()
  ) else panic("the size is in millimeters")
  [left, top, across, down] = attribute(lines[0], "viewBox")
      .words()
      .list()
      .filter_map(word => word.to_float())
    else panic("a view box has four numbers")
  scale = width / across
  expect (height / down).is_near(scale, 1e-12)

  circles = lines[1..lines.size - 1].map(line => {
    [x, y, radius] = ["cx", "cy", "r"].filter_map(name => attribute(line, name).to_float())
      else panic("there's nothing but circles")
    Disc { center: Point { x: x - left, y: y - top } * scale, radius: radius * scale }
  })

  Printed { width, height, circles }
}

pub fn attribute(line: Str, name: Str) -> Text {
  (_, rest) = line.cut_text(" {name}=\"")
  (rest else panic("the line has that attribute")).cut('"').0
}

pub fn poster_of(marks: [Mark], budget: Budget) -> Poster {
  Poster(marks, budget, :balanced, Scheme.midnight.paints())
}
