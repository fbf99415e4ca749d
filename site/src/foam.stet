// The bubbles on a poster, and the rules that they keep. Other files only propose circles. This one
// decides which are let in, and what color each is.
import ./circle { Circle, are_apart, cell_ticks }
import ./ground {
  Ground, Pot, have_same_outline, have_same_paint, is_on_paint, same_outline_supports_alike,
}
import ./survey { are_alike_under, commonest_pot, covers_most, same_paint_gives_same_color }

// A bubble that's one cell wide is about a pixel on the screen, and four in a saved PNG.
pub const least_refill_radius = cell_ticks / 2

// A smaller bubble than this has no room for a refill that can be seen and told from it.
pub const least_popped_radius = 65

pub data Bubble { circle: Circle, pot: Pot }

pub type Foam {
  pub readonly ground: Frozen<Ground>,
  pub readonly budget: Size,
  pub readonly bubbles: List<Bubble>,
}
  claim @bubbles.size <= @budget
  claim every i, a in @bubbles {
    every j, b in @bubbles { i == j or are_apart(a.circle, b.circle) }
  }
  claim every bubble in @bubbles { is_on_paint(@ground.value, bubble.circle) }
  claim every bubble in @bubbles { covers_most(@ground.value, bubble.circle, bubble.pot) }

pub fn Foam.new(take ground: Frozen<Ground>, budget: Size) -> Foam {
  Foam { ground, budget, bubbles: [] }
}

pub fn Foam.circles(self) -> List<Circle> { @bubbles.map(bubble => bubble.circle) }

pub fn Foam.with_budget(self, budget: Size) -> Foam {
  require @bubbles.size <= budget

  Foam { ..self, budget }
}

// The same bubbles, on the same paint in another area.
pub fn Foam.with_ground(self, take ground: Frozen<Ground>) -> Foam {
  proved require have_same_paint(ground.value, @ground.value)
  claim result.ground == ground and result.budget == @budget and result.bubbles == @bubbles

  prove every bubble in @bubbles {
    is_on_paint(ground.value, bubble.circle)
      and covers_most(ground.value, bubble.circle, bubble.pot)
  } by {
    same_outline_supports_alike(@ground.value, ground.value, bubble.circle)
    same_paint_gives_same_color(@ground.value, ground.value, bubble.circle, bubble.pot)
  }

  Foam { ..self, ground }
}

// The same circles, on cells whose paint may be another. Each takes its color afresh.
pub fn Foam.recolored(self, take ground: Frozen<Ground>) -> Foam {
  proved require have_same_outline(@ground.value, ground.value)
  claim result.ground == ground and result.budget == @budget and result.circles() == @circles()
  claim every i, bubble in @bubbles {
    if are_alike_under(@ground.value, ground.value, bubble.circle) { result.bubbles[i] == bubble }
  }

  prove every bubble in @bubbles {
    is_on_paint(ground.value, bubble.circle)
      and if are_alike_under(@ground.value, ground.value, bubble.circle) {
        covers_most(ground.value, bubble.circle, bubble.pot)
      }
  } by {
    same_outline_supports_alike(@ground.value, ground.value, bubble.circle)
    if are_alike_under(@ground.value, ground.value, bubble.circle) {
      same_paint_gives_same_color(@ground.value, ground.value, bubble.circle, bubble.pot)
    }
  }

  bubbles = @circles().map(circle => Bubble { circle, pot: commonest_pot(ground.value, circle) })
  Foam { ground, budget: @budget, bubbles }
}

// How many more bubbles the budget allows.
pub fn Foam.spare(self) -> Size { @budget - @bubbles.size }

// A pop may not disturb any other bubble, so its refill has to come out of unspent budget. A fifth
// is held back for that.
pub fn first_fill(budget: Size) -> Size { budget - budget / 5 }

// This is rounded up.
pub spec fn four_fifths(budget: Int) -> Int { (4 * budget + 4) / 5 }

// Adds a bubble if the rules allow it, and says whether they did.
pub fn Foam.add(edit self, circle: Circle) -> ignorable Bool {
  spec had = old @bubbles
  claim result
    == (had.size < @budget
      and is_on_paint(@ground.value, circle)
      and every bubble in had { are_apart(bubble.circle, circle) })
  claim if result {
    @bubbles == had + [Bubble { circle, pot: @bubbles[had.size].pot }]
  }

  claim if not result { @bubbles == had }
  claim @budget == old @budget and @ground == old @ground

  if @spare() == 0 or not @ground.supports(circle) { return false }
  if not @bubbles.all(bubble => are_apart(bubble.circle, circle)) { return false }
  @bubbles.push(Bubble { circle, pot: commonest_pot(@ground.value, circle) })
  true
}

// Adds circles in order, until there are `count` bubbles.
pub fn Foam.add_up_to(edit self, count: Size, circles: [Circle]) {
  require count <= @budget
  spec had = old @bubbles
  claim had.size <= @bubbles.size <= max(had.size, count) and @bubbles[..had.size] == had
  claim every i in had.size..@bubbles.size { circles.has(@bubbles[i].circle) }
  claim @budget == old @budget and @ground == old @ground

  // A circle that's let in is in its own way.
  claim @bubbles.size >= count or every circle in circles {
    not is_on_paint(@ground.value, circle)
      or any bubble in @bubbles { not are_apart(bubble.circle, circle) }
  }

  for circle in circles {
    if @bubbles.size >= count { break }
    @add(circle)
  }
}

// Removes a bubble, and adds those of the proposed circles that refill its space. If none does, a
// smaller circle at the same center goes in.
pub fn Foam.pop(edit self, index: Size, proposed: [Circle]) {
  require index < @bubbles.size, @bubbles[index].circle.radius >= least_popped_radius
  spec gone = old @bubbles[index].circle
  spec others = old @bubbles[..index] + old @bubbles[index + 1..]

  // All the others stay exactly as they were, and there's at least one new bubble after them.
  claim @bubbles.size > others.size and @bubbles[..others.size] == others
  claim every i in others.size..@bubbles.size { refills(@bubbles[i].circle, gone) }
  claim every bubble in @bubbles { bubble.circle != gone }
  claim @budget == old @budget and @ground == old @ground

  popped = @bubbles.remove(index).circle
  staying = @bubbles.size
  for circle in proposed {
    if circle != popped and refills(circle, popped) { @add(circle) }
  }

  if @bubbles.size == staying { @add(Circle { ..popped, radius: popped.radius * 4 / 5 }) }
}

// A new bubble has to take some of the space that was freed, and be large enough to see.
fn refills(circle: Circle, popped: Circle) -> Bool {
  not are_apart(circle, popped) and circle.radius >= least_refill_radius
}
