// Which bubbles stay when the paint changes, and which are new.
import ./changes { is_touched, untouched_paint }
import ./circle { Circle, are_apart, cell_ticks }
import ./detail { Detail }
import ./foam { Foam, first_fill, four_fifths }
import ./ground { Ground, bare, is_on_paint }
import ./packing { pack, worthiest_first }

// A circle belongs to the shape that's under its center.
spec fn is_in_untouched_shape(circle: Circle, before: Ground, after: Ground) -> Bool {
  (column, row) = (circle.x / cell_ticks, circle.y / cell_ticks)
  after.ink(column, row) != bare and not is_touched(before, after, column, row)
}

// A bubble of an untouched shape stays where it is, unless it leaned over paint that's gone or the
// budget needs it.
pub spec fn spares_untouched(before: Foam, after: Foam) -> Bool {
  (old_ground, new_ground) = (before.ground.value, after.ground.value)
  every circle in before.circles() {
    if is_in_untouched_shape(circle, old_ground, new_ground) and is_on_paint(new_ground, circle) {
      after.circles().has(circle) or gave_up_its_share(circle, before, after)
    }
  }
}

// The count is as high as it may be, and no new bubble is in this one's place or in an untouched
// shape. So it hasn't moved, or been traded for another.
spec fn gave_up_its_share(gone: Circle, before: Foam, after: Foam) -> Bool {
  after.bubbles.size == four_fifths(after.budget) and every circle in after.circles() {
    are_apart(circle, gone)
      and (before.circles().has(circle)
        or not is_in_untouched_shape(circle, before.ground.value, after.ground.value))
  }
}

pub fn repainted(before: Foam, ground: Frozen<Ground>, detail: Detail) -> Foam {
  claim result.budget == before.budget and result.ground == ground
  claim result.bubbles.size <= four_fifths(before.budget)
  claim spares_untouched(before, result)

  untouched = untouched_paint(before.ground.value, ground.value)
  kept =
    before.circles().filter(circle => untouched.has_center_of(circle) and ground.supports(circle))
  count = first_fill(before.budget)
  proposed =
    pack(ground, detail, kept, count).filter(circle => kept.all(other => are_apart(circle, other)))

  // The touched shapes take their share first, and the others only gain once they've lost nothing.
  var foam = Foam(ground, before.budget)
  foam.add_up_to(count, proposed.filter(circle => not untouched.has_center_of(circle)))
  prove every circle in foam.circles() {
    proposed.has(circle) and not untouched.has_center_of(circle)
  }

  foam.add_up_to(count, worthiest_first(ground.value, detail, kept))
  prove every circle in foam.circles() {
    kept.has(circle) or (proposed.has(circle) and not untouched.has_center_of(circle))
  }

  // Nothing can be in a kept circle's way but itself, so only the count can shut it out.
  prove every a in kept {
    every b in kept { a == b or are_apart(a, b) }
  }

  prove every circle in foam.circles() {
    every other in kept { circle == other or are_apart(circle, other) }
  }

  prove every circle in kept { foam.bubbles.size == count or foam.circles().has(circle) }
  prove spares_untouched(before, foam)

  spec so_far = foam
  foam.add_up_to(count, proposed.filter(circle => untouched.has_center_of(circle)))
  prove every circle in so_far.circles() { foam.circles().has(circle) }
  foam
}
