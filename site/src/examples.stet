// Pictures to start from. They're made of the same marks that a person can make.
import ./ground { Ink, bare }
import ./marks { Mark }
import ./point { Point }

pub table Example | label: Str {
  fish            | "Reef fish"
  sunset          | "Sunset sail"
  lettering       | "Lettering"
}

pub fn Example.marks(self) -> List<Mark> {
  match self {
    :fish => fish()
    :sunset => sunset()
    :lettering => lettering()
  }
}

// The pots, by the colors that they start with.
const cream = 1
const yellow = 2
const orange = 3
const red = 4
const pink = 5
const green = 6
const blue = 7
const violet = 8

fn fish() -> List<Mark> {
  back = [(90, 380), (160, 280), (250, 228), (320, 210), (420, 223), (480, 252), (600, 355)]
  belly = [(600, 405), (480, 508), (420, 537), (320, 550), (250, 532), (160, 480), (90, 380)]
  [
    brush(green, 44, [(90, 800), (115, 720), (80, 640), (105, 560)]),
    brush(green, 34, [(175, 800), (160, 740), (195, 680), (180, 630)]),
    brush(violet, 40, [(660, 800), (665, 730), (615, 680), (610, 630)]),
    brush(violet, 34, [(665, 745), (720, 705), (735, 650)]),
    shape(blue, [[(230, 800), (330, 745), (470, 735), (610, 800)]]),
    shape(red, [[(260, 240), (340, 120), (510, 70)], [(510, 70), (495, 180), (550, 320)]]),
    shape(red, [[(340, 530), (400, 620), (510, 660)], [(510, 660), (490, 570), (520, 460)]]),
    shape(pink, [
      [(570, 380), (660, 255), (770, 195)],
      [(770, 195), (715, 380), (770, 565)],
      [(770, 565), (660, 505), (570, 380)],
    ]),
    shape(orange, [back, belly]),
    shape(cream, [[(250, 226), (290, 380), (250, 534)], [(320, 552), (362, 380), (320, 208)]]),
    shape(yellow, [[(420, 221), (455, 380), (420, 539)], [(480, 510), (515, 380), (480, 250)]]),
    brush(cream, 66, [(190, 345)]),
    brush(bare, 30, [(184, 345)]),
    shape(bare, [[(80, 375)], [(165, 420)], [(110, 430)]]),
    brush(blue, 34, [(62, 290)]),
    brush(blue, 52, [(95, 205)]),
    brush(blue, 78, [(72, 100)]),
  ]
}

fn sunset() -> List<Mark> {
  [
    brush(orange, 460, [(290, 330)]),
    brush(yellow, 330, [(290, 330)]),
    brush(pink, 46, [(50, 85), (200, 85)]),
    brush(pink, 36, [(110, 55), (155, 55)]),
    brush(pink, 40, [(680, 120), (765, 120)]),
    shape(violet, [[(0, 540)], [(0, 470)], [(85, 350)], [(170, 480)], [(210, 445)], [(290, 540)]]),
    shape(blue, [
      [(0, 520), (200, 535), (400, 515), (600, 535), (800, 520)],
      [(800, 690), (600, 670), (400, 700), (200, 670), (0, 690)],
    ]),
    shape(green, [
      [(0, 690), (200, 670), (400, 700), (600, 670), (800, 690)],
      [(800, 800)],
      [(0, 800)],
    ]),
    shape(cream, [[(625, 130)], [(625, 480)], [(450, 480), (555, 330), (625, 130)]]),
    shape(cream, [[(643, 230)], [(643, 480)], [(770, 480)]]),
    shape(red, [[(425, 495)], [(785, 495)], [(720, 590)], [(490, 590)]]),
  ]
}

fn lettering() -> List<Mark> {
  [
    brush(pink, 84, [(85, 210), (85, 530)]),
    brush(pink, 70, [(90, 203), (170, 212), (210, 290), (170, 368), (90, 380)]),
    brush(yellow, 270, [(395, 400)]),
    brush(bare, 104, [(395, 400)]),
    brush(green, 84, [(595, 210), (595, 530)]),
    brush(green, 70, [(600, 203), (680, 212), (720, 290), (680, 368), (600, 380)]),
    shape(orange, [[(395, 235)], [(355, 70)], [(435, 70)]]),
    shape(red, [[(335, 245)], [(215, 110)], [(285, 70)]]),
    shape(red, [[(455, 245)], [(505, 70)], [(575, 110)]]),
    brush(blue, 56, [(70, 665), (200, 630), (330, 680), (470, 630), (600, 680), (730, 640)]),
    brush(violet, 36, [(130, 725), (200, 705), (330, 750), (470, 705), (600, 750), (670, 735)]),
  ]
}

fn brush(ink: Ink, width: Int, through: [(Int, Int)]) -> Mark {
  Mark { style: :stroke(F64(width)), ink, path: curve(through) }
}

// Each side is a smooth curve, and there's a corner where two sides meet.
fn shape(ink: Ink, sides: [List<(Int, Int)>]) -> Mark {
  Mark { style: :shape, ink, path: sides.flat_map(side => curve(side)) }
}

const steps_per_bend = 10

// A Catmull-Rom spline, which passes through every one of its points.
fn curve(through: [(Int, Int)]) -> List<Point> {
  knots = through.map(((x, y)) => Point { x: F64(x), y: F64(y) })
  last = knots.size - 1
  var path = List<Point>()
  for i in 0..last {
    (a, b, c, d) = (knots[max(i - 1, 0)], knots[i], knots[i + 1], knots[min(i + 2, last)])
    (square, cube) = (a * 2.0 - b * 5.0 + c * 4.0 - d, (b - c) * 3.0 + d - a)
    for step in 0..steps_per_bend {
      t = F64(step) / F64(steps_per_bend)
      path.push(b + (c - a + (square + cube * t) * t) * (t / 2.0))
    }
  }

  path.push(knots[last])
  path
}
