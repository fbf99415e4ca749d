// A poster, and the changes that its maker can make to it.
import ./changes { undisturbed }
import ./circle { Circle }
import ./detail { Detail }
import ./foam { Foam }
import ./ground { Ground }
import ./marks { Mark }
import ./packing { pack }
import ./paints { Paints }

pub const least_budget = 50
pub const most_budget = 3000
pub type Budget = Int where least_budget <= it <= most_budget

pub data Poster { foam: Foam, detail: Detail, paints: Paints }

pub fn Poster.new(marks: [Mark], budget: Budget, detail: Detail, take paints: Paints) -> Poster {
  var ground = Ground()
  for mark in marks { mark.apply_to(edit ground) }
  foam = filled(Frozen.of(ground), budget, detail, [], first_fill(budget))
  Poster { foam, detail, paints }
}

// Refills the shapes that the mark touches. This is none if the mark changes no paint.
pub fn Poster.with_mark(self, mark: Mark) -> Poster? {
  var ground = copy @foam.ground.value
  mark.apply_to(edit ground)
  if ground == @foam.ground.value { return none }

  kept = undisturbed(@foam.circles(), @foam.ground.value, ground)
  foam = filled(Frozen.of(ground), @foam.budget, @detail, kept, first_fill(@foam.budget))
  Poster { ..self, foam }
}

pub fn Poster.with_budget(self, budget: Budget) -> Poster {
  claim result.foam.budget == budget

  // Raising the budget never lowers the count, even where pops have dipped into the reserve.
  least = if budget >= @foam.budget { @foam.bubbles.size } else { 0 }
  count = max(first_fill(budget), least)
  Poster { ..self, foam: filled(@foam.ground, budget, @detail, @foam.circles(), count) }
}

pub fn Poster.with_detail(self, detail: Detail) -> Poster {
  foam = filled(@foam.ground, @foam.budget, detail, [], first_fill(@foam.budget))
  Poster { ..self, detail, foam }
}

// A pop may not disturb any other bubble, so its refill has to come out of unspent budget. A fifth
// is held back for that.
fn first_fill(budget: Size) -> Size { budget - budget / 5 }

fn filled(
  ground: Frozen<Ground>,
  budget: Size,
  detail: Detail,
  kept: [Circle],
  count: Size,
) -> Foam {
  claim result.budget == budget and result.ground == ground

  var foam = Foam(ground, budget)
  for circle in pack(ground, detail, kept, count) { foam.add(circle) }
  foam
}
