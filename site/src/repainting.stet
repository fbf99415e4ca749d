// Which bubbles stay when the paint changes, and which are new.
import ./touched_shapes { is_touched, untouched_paint }
import ./circle { Circle, are_apart, cell_of }
import ./detail { Detail }
import ./foam { Foam, first_fill, four_fifths }
import ./ground { Ground, bare, is_on_paint }
import ./packing { pack, worthiest_first }

// A circle belongs to the shape that's under its center.
spec fn is_in_untouched_shape(circle: Circle, before: Ground, after: Ground) -> Bool {
  (column, row) = (cell_of(circle.x), cell_of(circle.y))
  after.ink(column, row) != bare and not is_touched(before, after, column, row)
}

// The mark missed this circle's shape, and erased nothing that the circle leaned over.
spec fn is_missed(circle: Circle, before: Ground, after: Ground) -> Bool {
  is_in_untouched_shape(circle, before, after) and is_on_paint(after, circle)
}

// A bubble that the mark missed stays where it is, unless the budget needs it.
pub spec fn spares_untouched(before: Foam, after: Foam) -> Bool {
  every circle in before.circles() {
    if is_missed(circle, before.ground.value, after.ground.value) {
      after.circles().has(circle) or gave_up_its_share(circle, before, after)
    }
  }
}

// The count is as high as it may be, and every new bubble is where the mark called for one, and not
// in this one's place. So it hasn't moved, or been traded for another.
spec fn gave_up_its_share(gone: Circle, before: Foam, after: Foam) -> Bool {
  after.bubbles.size == four_fifths(after.budget) and every circle in after.circles() {
    are_apart(circle, gone)
      and (before.circles().has(circle) or is_called_for(circle, before, after.ground.value))
  }
}

// The circle is in a touched shape, or takes space from a bubble that the mark didn't miss.
spec fn is_called_for(circle: Circle, before: Foam, after: Ground) -> Bool {
  not is_in_untouched_shape(circle, before.ground.value, after) or any other in before.circles() {
    not is_missed(other, before.ground.value, after) and not are_apart(circle, other)
  }
}

pub fn repainted(before: Foam, ground: Frozen<Ground>, detail: Detail) -> Foam {
  claim result.budget == before.budget and result.ground == ground
  claim result.bubbles.size <= four_fifths(before.budget)
  claim spares_untouched(before, result)

  untouched = untouched_paint(before.ground.value, ground.value)
  (kept, lost) =
    split(before.circles(), circle => untouched.has_center_of(circle) and ground.supports(circle))
  count = first_fill(before.budget)
  proposed =
    pack(ground, detail, kept, count).filter(circle => kept.all(other => are_apart(circle, other)))
  (needed, extra) = split(proposed, circle => {
    not untouched.has_center_of(circle) or lost.any(other => not are_apart(circle, other))
  })

  prove every circle in lost { not is_missed(circle, before.ground.value, ground.value) }
  prove every circle in needed { is_called_for(circle, before, ground.value) }

  // What the mark calls for comes first, and the rest of the sheet only gains if it's lost nothing.
  var foam = Foam(ground, before.budget)
  foam.add_up_to(count, needed)
  foam.add_up_to(count, worthiest_first(ground.value, detail, kept))
  prove every circle in foam.circles() { kept.has(circle) or needed.has(circle) }

  // Nothing can be in a kept circle's way but itself, so only the count can shut it out.
  prove every a in kept {
    every b in kept { a == b or are_apart(a, b) }
  }

  prove every circle in foam.circles() {
    every other in kept { circle == other or are_apart(circle, other) }
  }

  prove every circle in kept {
    foam.bubbles.size == count
      or any bubble in foam.bubbles { not are_apart(bubble.circle, circle) }
  }

  prove every circle in kept { foam.bubbles.size == count or foam.circles().has(circle) }
  prove spares_untouched(before, foam)

  spec so_far = foam
  foam.add_up_to(count, extra)
  prove every circle in so_far.circles() { foam.circles().has(circle) }
  foam
}

// The circles that pass a test, and those that don't.
fn split(circles: [Circle], passes: fn(Circle) -> Bool) -> (List<Circle>, List<Circle>) {
  (circles.filter(passes), circles.filter(circle => not passes(circle)))
}
