// The colors of the paper and of the paint pots.
import colors { Color }
import ./ground { Pot, pot_count }

// A bubble takes the pot that covers most of its ground. No two pots hold the same color, so that's
// also the color that does.
pub type Paints { pub readonly paper: Color, pub readonly pots: List<Color> }
  claim @pots.size == pot_count
  claim every i, a in @pots {
    every j, b in @pots { i == j or a != b }
  }

pub fn Paints.of(paper: Color, take pots: List<Color>) -> Paints? {
  if pots.size != pot_count { return none }
  for i in 0..pot_count {
    for j in 0..pot_count {
      if i != j and pots[i] == pots[j] { return none }
    }
  }

  Paints { paper, pots }
}

pub fn Paints.color(self, pot: Pot) -> Color { @pots[pot - 1] }

pub fn Paints.with_paper(self, paper: Color) -> Paints { Paints { ..self, paper } }

// This is none if another pot has that color.
pub fn Paints.with_color(self, pot: Pot, color: Color) -> Paints? {
  var pots = @pots
  pots[pot - 1] = color
  Paints.of(@paper, pots)
}

pub table Scheme | label: Str   | paper: Str | pots: Str {
  midnight       | "Midnight"   | "#14172e"  | "#fff3d6 #ffc93c #ff8a3d #f2473f #ff7eb6 #2fc99a #3a9bff #8a6cf5"
  print_shop     | "Print shop" | "#f7efdf"  | "#22263f #f2b01e #f0682b #d1273b #f08fa8 #138a72 #1f66c1 #6b4a9e"
  orchard        | "Orchard"    | "#1d2b24"  | "#f4ecd0 #e6c35c #dd8f45 #c2553d #e3a598 #8fb565 #5fa8a0 #9a7aa8"
  porcelain      | "Porcelain"  | "#fbfcfe"  | "#0d1f4d #d9b45b #2f63c4 #173a8f #9dbdee #3f9aa8 #6b97e0 #6a62b8"
}

pub fn Scheme.paints(self) -> Paints {
  Paints.of(color_of(@paper), @pots.words().list().map(color_of))
    else panic("a scheme has a different color for each pot")
}

fn color_of(hex: Str) -> Color { colors.parse(hex) else panic("a scheme's colors are in hex") }
