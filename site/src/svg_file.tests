import ./circle { Circle }
import ./paints { Scheme }

test "the file has each bubble exactly, and nothing else" {
  bubbles = [
    Bubble { circle: Circle { x: 12_345, y: 70_000, radius: 9950 }, pot: 4 },
    Bubble { circle: Circle { x: 101, y: 207, radius: 3 }, pot: 1 },
  ]

  expect svg_of(bubbles, Scheme.midnight.paints()).lines() == [
    `<svg xmlns="http://www.w3.org/2000/svg" width="800" height="800" viewBox="0 0 800 800" style="background:rgb(20,23,46)">`,
    `  <circle cx="123.45" cy="700" r="99.5" fill="#f2473f"/>`,
    `  <circle cx="1.01" cy="2.07" r="0.03" fill="#fff3d6"/>`,
    `</svg>`,
  ]
}
