// A poster, and the changes that its maker can make to it.
import ./area { square_sheet }
import ./circle { Circle, are_apart, cell_ticks }
import ./detail { Detail }
import ./foam { Bubble, Foam, first_fill, four_fifths, least_popped_radius }
import ./ground { Ground, Pot, bare, ink_of, stays_in_area }
import ./hiding { Hidden, divided, hidden_ink, is_in, reunited }
import ./layout { Layout, clears_margin }
import ./marks { Mark }
import ./packing { pack, refill, worthiest_first }
import ./paints { Paints }
import ./repainting { repainted, spares_untouched }
import ./shapes { flood, is_joined }
import ./survey { are_alike_under }

pub const least_budget = 50
pub const most_budget = 3000
pub type Budget = Int where least_budget <= it <= most_budget

// A mark, a pop or a recoloring makes a poster its maker's own work, until there's no paint left to
// lose.
pub type Poster {
  pub readonly foam: Foam,
  pub readonly hidden: Hidden,
  pub readonly layout: Layout,
  pub readonly detail: Detail,
  pub readonly paints: Paints,
  pub readonly holds_own_work: Bool,
}
  // The bubbles' ground is the usable cells, and no paint on those is hidden.
  claim @foam.ground.area == @layout.usable()
  claim every column: Int {
    every row: Int {
      if is_in(@foam.ground.area, column, row) { hidden_ink(@hidden, column, row) == bare }
    }
  }

// No bubble reaches into the margin or off the paper, since not even the square around it does.
pub proof fn bubbles_clear_the_margin(poster: Poster, index: Size) {
  require index < poster.foam.bubbles.size

  spec it = poster.foam.bubbles[index].circle
  claim clears_margin(poster.layout, it.x - it.radius, it.y - it.radius)
  claim clears_margin(poster.layout, it.x + it.radius, it.y + it.radius)

  stays_in_area(poster.foam.ground.value, it)
}

// Each change's claim says which of these it sets, if any, and so that it keeps the others.
spec data Settings { budget: Int, detail: Detail, paints: Paints, layout: Layout }

spec fn settings_of(poster: Poster) -> Settings {
  Settings {
    budget: poster.foam.budget,
    detail: poster.detail,
    paints: poster.paints,
    layout: poster.layout,
  }
}

// Whether no paint has changed, shown or hidden.
spec fn keeps_the_paint(after: Poster, before: Poster) -> Bool {
  after.foam.ground == before.foam.ground and after.hidden == before.hidden
}

// The paint on a cell, whether it's hidden or not.
spec fn paint_on(poster: Poster, column: Int, row: Int) -> Int {
  max(ink_of(poster.foam.ground.value, column, row), hidden_ink(poster.hidden, column, row))
}

pub fn Poster.has_paint(self) -> Bool {
  claim result == any column: Int {
    any row: Int { paint_on(self, column, row) != bare }
  }

  @foam.ground.has_paint() or @hidden.has_paint()
}

// A poster that's been worked on is own work, unless it has no paint to lose.
fn Poster.worked_on(take self) -> Poster { Poster { ..self, holds_own_work: @has_paint() } }

// The marks go on the middle 800 by 800 cells, even those in the margin, where they're hidden.
pub fn Poster.new(
  marks: [Mark],
  budget: Budget,
  detail: Detail,
  take paints: Paints,
  layout: Layout = Layout {},
) -> Poster {
  claim settings_of(result) == Settings { budget, detail, paints, layout }
  claim not result.holds_own_work

  var picture = Ground(square_sheet)
  for mark in marks { mark.apply_to(edit picture) }
  (ground, hidden) = divided(picture, layout.usable())
  foam = filled(ground, budget, detail)
  Poster { foam, hidden, layout, detail, paints, holds_own_work: false }
}

// A poster with this paint, and those of the circles that pass the rules.
pub fn Poster.restored(
  take paint: Ground,
  circles: [Circle],
  budget: Budget,
  detail: Detail,
  take paints: Paints,
  layout: Layout,
  was_own_work: Bool,
) -> Poster {
  claim result.holds_own_work == (was_own_work and result.has_paint())

  (ground, hidden) = divided(paint, layout.usable())
  var foam = Foam(ground, budget)
  foam.add_up_to(budget, circles)
  poster = Poster { foam, hidden, layout, detail, paints, holds_own_work: false }
  if was_own_work { poster.worked_on() } else { poster }
}

pub fn Poster.with_paints(self, take paints: Paints) -> Poster { Poster { ..self, paints } }

// Refills the shapes that the mark touches. This is none if the mark changes no paint.
pub fn Poster.with_mark(self, mark: Mark) -> Poster? {
  claim if result is some(after) {
    settings_of(after) == settings_of(self)
      and after.hidden == @hidden
      and after.holds_own_work == after.has_paint()
      and spares_untouched(@foam, after.foam)
  }

  var ground = copy @foam.ground.value
  mark.apply_to(edit ground)
  if ground == @foam.ground.value { return none }
  Poster { ..self, foam: repainted(@foam, Frozen.of(ground), @detail) }.worked_on()
}

pub type NothingToRecolor = no_paint | same_paint

// Gives a pot's paint to the whole shape that a cell is in, and packs nothing afresh.
pub fn Poster.with_recoloring(self, column: Int, row: Int, pot: Pot) -> Poster {
  spec had = @foam.ground.value
  claim fails == (ink_of(had, column, row) == bare or ink_of(had, column, row) == pot)
  claim if succeeds {
    settings_of(result) == settings_of(self) and result.hidden == @hidden and result.holds_own_work
  }

  // No bubble is moved, resized, added or dropped.
  claim if succeeds { result.foam.circles() == @foam.circles() }

  // The whole shape has the new paint, and every other cell is as it was, hidden or not.
  claim if succeeds {
    every x: Int {
      every y: Int {
        paint_on(result, x, y)
          == if is_joined(had, column, row, x, y) { pot } else { paint_on(self, x, y) }
      }
    }
  }

  // A bubble keeps its color unless some of the paint under it has changed.
  claim if succeeds {
    every i, bubble in @foam.bubbles {
      if are_alike_under(had, result.foam.ground.value, bubble.circle) {
        result.foam.bubbles[i] == bubble
      }
    }
  }

  was = @foam.ground.ink(column, row)
  if was == bare { fail NothingToRecolor.no_paint }
  if was == pot { fail NothingToRecolor.same_paint }

  var ground = copy @foam.ground.value
  flood(edit ground, column, row, pot)
  Poster { ..self, foam: @foam.recolored(Frozen.of(ground)), holds_own_work: true }
}

spec fn hides_and_reveals_nothing(poster: Poster, layout: Layout) -> Bool {
  every column: Int {
    every row: Int {
      paint_on(poster, column, row) == bare
        or is_in(poster.layout.usable(), column, row) == is_in(layout.usable(), column, row)
    }
  }
}

// Hides the paint that's no longer on usable cells, and reveals what now is.
pub fn Poster.with_layout(self, layout: Layout) -> Poster {
  claim settings_of(result) == Settings { ..settings_of(self), layout }
  claim result.holds_own_work == @holds_own_work

  // No paint is lost, added or moved.
  claim every column: Int {
    every row: Int { paint_on(result, column, row) == paint_on(self, column, row) }
  }

  claim if hides_and_reveals_nothing(self, layout) {
    result.foam.bubbles == @foam.bubbles
  } else {
    spares_untouched(@foam, result.foam)
  }

  (ground, hidden) = divided(reunited(@foam.ground.value, @hidden), layout.usable())
  foam = if ground.has_same_paint_as(@foam.ground.value) {
    @foam.with_ground(ground)
  } else {
    repainted(@foam, ground, @detail)
  }

  Poster { ..self, foam, hidden, layout }
}

pub fn Poster.with_budget(self, budget: Budget) -> Poster {
  spec had = @foam.bubbles
  spec has = result.foam.bubbles
  claim settings_of(result) == Settings { ..settings_of(self), budget }
  claim keeps_the_paint(result, self) and result.holds_own_work == @holds_own_work

  // Raising it only adds bubbles, even where pops have dipped into the reserve.
  claim if budget >= @foam.budget { has.size >= had.size and has[..had.size] == had }
  claim has.size <= max(had.size, four_fifths(budget))

  // Lowering it only drops them, and no more than it has to.
  claim if budget < @foam.budget {
    has.size <= four_fifths(budget)
      and (every bubble in has { had.has(bubble) })
      and (has.size == four_fifths(budget) or every bubble in had { has.has(bubble) })
  }

  (ground, count) = (@foam.ground, first_fill(budget))
  if budget >= @foam.budget {
    var foam = @foam.with_budget(budget)
    foam.add_up_to(count, pack(ground, @detail, @foam.circles(), count))
    Poster { ..self, foam }
  } else {
    var foam = Foam(ground, budget)
    foam.add_up_to(count, worthiest_first(ground.value, @detail, @foam.circles()))
    prove every bubble in foam.bubbles { @foam.circles().has(bubble.circle) }
    prove every bubble in foam.bubbles {
      every other in had { other.circle != bubble.circle or other.pot == bubble.pot }
    }

    prove every bubble in foam.bubbles { had.has(bubble) }
    Poster { ..self, foam }
  }
}

pub fn Poster.with_detail(self, detail: Detail) -> Poster {
  claim settings_of(result) == Settings { ..settings_of(self), detail }
  claim keeps_the_paint(result, self) and result.holds_own_work == @holds_own_work

  foam = filled(@foam.ground, @foam.budget, detail)
  Poster { ..self, detail, foam }
}

// Whether one bubble has given way to at least one new one, and all the others are as they were.
// Each new one takes some of its space, and has a radius of 50 ticks or more, so it's a cell wide.
spec fn refills_just_one(before: [Bubble], index: Size, after: [Bubble]) -> Bool {
  gone = before[index].circle
  staying = before[..index] + before[index + 1..]
  after.size > staying.size
    and after[..staying.size] == staying
    and (every bubble in after { bubble.circle != gone })
    and every i in staying.size..after.size {
      after[i].circle.radius >= 50 and not are_apart(after[i].circle, gone)
    }
}

// This is none if the bubble is too small to be refilled, which is under 1.3 cells wide.
pub fn Poster.with_pop(self, index: Size, seed: Int) -> Poster? {
  require index < @foam.bubbles.size

  // The 65 here and the 50 above are the rules' own numbers. If they were foam.stet's constants, a
  // slip in one would change the code and its claim alike, and the proof would still pass.
  claim (result is none) == (@foam.bubbles[index].circle.radius < 65)
  claim if result is some(after) {
    settings_of(after) == settings_of(self)
      and keeps_the_paint(after, self)
      and after.holds_own_work
      and refills_just_one(@foam.bubbles, index, after.foam.bubbles)
  }

  if @foam.bubbles[index].circle.radius < least_popped_radius { return none }
  var others = @foam.circles(), foam = @foam
  popped = others.remove(index)
  count = refill_count(popped, @foam.spare())
  foam.pop(index, refill(@foam.ground, @detail, others, popped, count, seed))
  Poster { ..self, foam, holds_own_work: true }
}

// Any pop earns a few extra bubbles, and a large one earns another for every few cells of radius.
// These two are a matter of taste, since more would fill its space better but spend the budget.
const extras_for_any_pop = 3
const radius_per_extra = 3 * cell_ticks

// The most bubbles that a refill may have. One takes the popped one's place in the budget, and the
// extras may take half of what's spare, so that later pops get some too.
fn refill_count(popped: Circle, spare: Size) -> Size {
  earned = extras_for_any_pop + popped.radius / radius_per_extra
  1 + min(earned, spare.ceil_div(2))
}

fn filled(ground: Frozen<Ground>, budget: Size, detail: Detail) -> Foam {
  claim result.budget == budget and result.ground == ground

  var foam = Foam(ground, budget)
  foam.add_up_to(first_fill(budget), pack(ground, detail, [], first_fill(budget)))
  foam
}
