test "every scheme fills all the pots" { expect each(Scheme.all).paints().pots.size == 8 }

test "a pot takes a new color, unless another pot has it" {
  paints = Scheme.midnight.paints()
  changed = paints.with_color(3, color_of("#010203")) else panic("that color is free")
  expect "{changed.color(3)}" == "#010203" and changed.color(4) == paints.color(4)
  expect paints.with_color(3, paints.color(3)) == paints
  expect paints.with_color(3, paints.color(4)) is none
}
