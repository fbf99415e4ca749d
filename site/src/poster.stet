// A poster, and the changes that its maker can make to it.
import ./circle { Circle }
import ./detail { Detail }
import ./foam { Foam }
import ./ground { Ground }
import ./marks { Mark }
import ./packing { pack }
import ./paints { Paints }

pub const least_budget = 50
pub const most_budget = 4000
pub type Budget = Int where least_budget <= it <= most_budget

pub data Poster { foam: Foam, detail: Detail, paints: Paints }

pub fn Poster.new(marks: [Mark], budget: Budget, detail: Detail, take paints: Paints) -> Poster {
  var ground = Ground()
  for mark in marks { mark.apply_to(edit ground) }
  foam = filled(Frozen.of(ground), budget, detail, [], first_fill(budget))
  Poster { foam, detail, paints }
}

// A pop may not disturb any other bubble, so its refill has to come out of unspent budget. A fifth
// is held back for that.
fn first_fill(budget: Size) -> Size { budget - budget / 5 }

fn filled(
  ground: Frozen<Ground>,
  budget: Size,
  detail: Detail,
  kept: [Circle],
  count: Size,
) -> Foam {
  var foam = Foam(ground, budget)
  for circle in pack(ground, detail, kept, count) { foam.add(circle) }
  foam
}
