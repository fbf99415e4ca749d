// Proposes circles for a painted ground, worthiest first. Each one that's placed opens new gaps
// around itself, and those join the queue.
import math { tau }
import random
import ./circle { Circle, in_cells }
import ./detail { Detail }
import ./disc { Disc, disc_of }
import ./foam { least_refill_radius }
import ./ground { Ground }
import ./middles { middles_of }
import ./point { heading }
import ./room { Room, walls_of }

// A bubble that starts afresh in the middle of a shape has to be a little better than one that
// touches a neighbor. That strings them along a stroke like beads.
const middle_discount = 0.9

// A disc loses up to two ticks when it's rounded to a circle.
const smallest_refill = in_cells(least_refill_radius + 2)

// A `kept` circle is in the room already. A `middle` is only a rough guess at where one might go.
type Kind = kept | middle | gap
type Candidate { kind: Kind, disc: Disc, worth: F64 }

type Packer {
  ground: Frozen<Ground>,
  detail: Detail,
  room: Room,
  smallest: F64,
  space: Disc? = none,  // After a pop, only gaps that reach into this are filled.
  queue: Heap<Candidate> = Heap<Candidate>(),
}

// New circles to go among those in `kept`. They're the ones that rank among the worthiest `count`
// of both kinds.
pub fn pack(ground: Frozen<Ground>, detail: Detail, kept: [Circle], count: Size) -> List<Circle> {
  walls = walls_of(ground.value, detail.lean)
  middles = middles_of(ground.value, walls)
  var packer = Packer { ground, detail, room: Room(ground.area, walls), smallest: detail.smallest }
  for middle in middles { packer.offer(:middle, middle) }
  for circle in kept {
    packer.room.block(disc_of(circle))
    packer.offer(:kept, disc_of(circle))
  }

  packer.place_up_to(count)
}

// The order in which circles deserve to stay, when there isn't the budget for them all.
pub fn worthiest_first(ground: Ground, detail: Detail, circles: [Circle]) -> List<Circle> {
  claim every circle: Circle { result.has(circle) == circles.has(circle) }

  var ranked = circles.map(circle => (detail.worth(ground, disc_of(circle)), circle))
  ranked.sort_with((a, b) => a.0 > b.0)
  ranked.map(pair => pair.1)
}

// Up to `count` circles for the space that `popped` has left among the others. The seed picks one
// of the many ways to fill it.
pub fn refill(
  ground: Frozen<Ground>,
  detail: Detail,
  others: [Circle],
  popped: Circle,
  count: Size,
  seed: Int,
) -> List<Circle> {
  space = disc_of(popped)
  discs = others.map(disc_of)
  neighbors = discs.filter(other => other.distance_to(space.center) < space.radius + 0.1)
  first = first_in(space, neighbors, count, seed).to_circle() else return []

  room = Room(ground.area, walls_of(ground.value, detail.lean) + discs + [disc_of(first)])
  smallest = (space.radius / 5.0).clamp(smallest_refill, detail.smallest)
  var packer = Packer { ground, detail, room, smallest, space }
  if count <= 3 { packer.offer_across(disc_of(first), space) }
  for anchor in neighbors + [disc_of(first)] { packer.offer_gaps_around(anchor) }
  [first] + packer.place_up_to(count - 1)
}

// The largest circle for the space is the one that was popped, so the refill begins with a smaller
// one. It touches a neighbor where the popped one did, and is larger if it has to stand alone.
fn first_in(space: Disc, neighbors: [Disc], count: Size, seed: Int) -> Disc {
  var rng = random.new(seed)
  angle = match rng.choice(neighbors) {
    some(neighbor) => (neighbor.center - space.center).angle()
    none => rng.float() * tau
  }

  stands_alone = count == 1 or space.radius * 0.36 < smallest_refill
  radius = space.radius * if stands_alone { 0.8 } else { 0.36 + 0.28 * rng.float() }
  Disc { center: space.center + heading(angle) * (space.radius - radius), radius }
}

fn is_worthier(a: Candidate, b: Candidate) -> Bool { a.worth > b.worth }

fn Packer.offer(edit self, kind: Kind, disc: Disc, discount: F64 = 1.0) {
  @queue.push(Candidate { kind, disc, worth: @worth(disc) * discount }, is_worthier)
}

// A refill has few circles to spend, so each is worth only what it takes of the popped one's space.
fn Packer.worth(self, disc: Disc) -> F64 {
  match @space {
    some(space) => space.shared_radius(disc)
    none => @detail.worth(@ground.value, disc)
  }
}

// A kept circle uses up some of the count, but isn't listed.
fn Packer.place_up_to(edit self, count: Size) -> List<Circle> {
  var placed = List<Circle>(), kept = 0
  while placed.size + kept < count {
    candidate = @queue.pop(is_worthier) else break
    match candidate.kind {
      :kept => {
        kept += 1
        @offer_gaps_around(candidate.disc)
      }
      :middle => @offer_best_near(candidate.disc)
      :gap => if @fill(candidate.disc) is some(circle) {
        placed.push(circle)
        @offer_gaps_around(disc_of(circle))
      }
    }
  }

  placed
}

fn Packer.fill(edit self, gap: Disc) -> Circle? {
  // If a later bubble has taken some of this gap, that one has offered what's left of it.
  if @room.nearest(gap.center, gap.radius - 0.001) is not none { return none }
  circle = try gap.to_circle()
  @room.block(disc_of(circle))
  circle
}

fn Packer.offer_gaps_around(edit self, anchor: Disc) {
  for gap in @room.gaps_around(anchor, @smallest) {
    if @space is some(space) and space.distance_to(gap.center) > gap.radius - 0.1 { continue }
    @offer(:gap, gap)
  }
}

// A gap's largest bubble may lie mostly outside the space. One that's blown straight across from
// the first takes in the rest of its diameter, so those two cover about half or more. But it isn't
// wedged, so it packs less well in a larger refill.
fn Packer.offer_across(edit self, first: Disc, space: Disc) {
  across = @room.wedge(first, (space.center - first.center).angle(), 0.0)
  if across.radius >= @smallest { @offer(:gap, across) }
}

fn Packer.offer_best_near(edit self, guess: Disc) {
  anchor = @room.nearest(guess.center, guess.radius + @detail.lean + 2.0) else return
  if anchor.distance_to(guess.center) <= 0.0 { return }
  best = @room.wedge(anchor, (guess.center - anchor.center).angle(), 0.2)
  if best.radius >= @smallest { @offer(:gap, best, discount: middle_discount) }
}
