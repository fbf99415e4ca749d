import ./area { square_sheet }
import ./examples { Example }
import ./helpers { box, paint_box }

test "a run ends at another color, at bare paper and at the sheet's edge" {
  var ground = box(0, 7, 800, 8)
  paint_box(edit ground, 10, 7, 20, 8, 2)
  paint_box(edit ground, 20, 7, 30, 8, bare)
  expect path_of_pot(runs_of(ground), 1) == "M0 7H10v1H0zM30 7H800v1H30z"
  expect path_of_pot(runs_of(ground), 2) == "M10 7H20v1H10z"
}

test "a picture's runs give the same picture back" {
  var ground = Ground(square_sheet)
  for mark in each(Example.all).marks() { mark.apply_to(edit ground) }
  expect ground_of(runs_of(ground), square_sheet) == ground
}
