import ./circle { Circle }
import ./helpers { circle_at, read_svg }
import ./layout { PrintSize }
import ./paints { Scheme }

test "the file has each bubble exactly, and nothing else" {
  bubbles = [
    Bubble { circle: Circle { x: 12_345, y: 70_000, radius: 9950 }, pot: 4 },
    Bubble { circle: Circle { x: 101, y: 207, radius: 3 }, pot: 1 },
  ]

  expect svg_of(bubbles, Scheme.midnight.paints(), Layout {}).lines() == [
    `<svg xmlns="http://www.w3.org/2000/svg" width="406.4mm" height="406.4mm" viewBox="0 0 800 800" style="background:rgb(20,23,46);print-color-adjust:exact">`,
    `  <circle cx="123.45" cy="700" r="99.5" fill="#f2473f"/>`,
    `  <circle cx="1.01" cy="2.07" r="0.03" fill="#fff3d6"/>`,
    `</svg>`,
  ]
}

test "the file is the paper's size, with the design in its middle and 800 cells to its short side" {
  (size, short, long): (PrintSize, F64, F64) = each(
    (:square, 406.4, 406.4),
    (:a4, 210.0, 297.0),
    (:a3, 297.0, 420.0),
    (:a2, 420.0, 594.0),
    (:letter, 215.9, 279.4),
    (:inches_18_by_24, 457.2, 609.6),
    (:inches_24_by_36, 609.6, 914.4),
  )

  layout = Layout { size, orientation: each(:portrait, :landscape), margin: 12 }
  bubble = Bubble { circle: circle_at(500, 200, 40), pot: 1 }
  file = read_svg(svg_of([bubble], Scheme.midnight.paints(), layout))
  expect (file.width, file.height)
    == if layout.orientation == :portrait { (short, long) } else { (long, short) }
  [circle] = file.circles else panic("there's one circle")
  expect circle.center.x.is_near(file.width / 2.0 + short / 8.0, 1e-9)
  expect circle.center.y.is_near(file.height / 2.0 - short / 4.0, 1e-9)
  expect circle.radius.is_near(short / 20.0, 1e-9)
}
