// Proposes circles for a painted ground, worthiest first. Each one that's placed opens new gaps
// around itself, and those join the queue.
import ./circle { Circle }
import ./detail { Detail }
import ./disc { Disc, disc_of }
import ./ground { Ground }
import ./middles { middles_of }
import ./room { Room, walls_of }

// A bubble that starts afresh in the middle of a shape has to be a little better than one that
// touches a neighbor. That strings them along a stroke like beads.
const middle_discount = 0.9

// A `kept` circle is in the room already. A `middle` is only a rough guess at where one might go.
type Kind = kept(Circle) | middle | gap
type Candidate { kind: Kind, disc: Disc, worth: F64 }

type Packer {
  ground: Frozen<Ground>,
  detail: Detail,
  room: Room,
  smallest: F64,
  queue: Heap<Candidate> = Heap<Candidate>(),
}

// Up to `count` circles. Those in `kept` stay where they are, unless worthier ones use up the
// count.
pub fn pack(ground: Frozen<Ground>, detail: Detail, kept: [Circle], count: Size) -> List<Circle> {
  walls = walls_of(ground.value, detail.lean)
  middles = middles_of(ground.value, walls)
  var packer = Packer { ground, detail, room: Room(walls), smallest: detail.smallest }
  for middle in middles { packer.offer(:middle, middle) }
  for circle in kept {
    packer.room.block(disc_of(circle))
    packer.offer(:kept(circle), disc_of(circle))
  }

  packer.place_up_to(count)
}

fn is_worthier(a: Candidate, b: Candidate) -> Bool { a.worth > b.worth }

fn Packer.offer(edit self, kind: Kind, disc: Disc, discount: F64 = 1.0) {
  worth = @detail.worth(@ground.value, disc) * discount
  @queue.push(Candidate { kind, disc, worth }, is_worthier)
}

fn Packer.place_up_to(edit self, count: Size) -> List<Circle> {
  var placed = List<Circle>()
  while placed.size < count {
    candidate = @queue.pop(is_worthier) else break
    circle = @try_to_place(candidate) else continue
    placed.push(circle)
    @offer_gaps_around(disc_of(circle))
  }

  placed
}

fn Packer.try_to_place(edit self, candidate: Candidate) -> Circle? {
  disc = candidate.disc
  match candidate.kind {
    :kept(circle) => circle
    :middle => {
      @offer_best_near(disc)
      none
    }
    :gap => {
      // If a later bubble has taken some of this gap, that one has offered what's left of it.
      if @room.nearest(disc.center, disc.radius - 0.001) is not none { return none }
      circle = try disc.to_circle()
      @room.block(disc_of(circle))
      circle
    }
  }
}

fn Packer.offer_gaps_around(edit self, anchor: Disc) {
  for gap in @room.gaps_around(anchor, @smallest) { @offer(:gap, gap) }
}

fn Packer.offer_best_near(edit self, guess: Disc) {
  anchor = @room.nearest(guess.center, guess.radius + @detail.lean + 2.0) else return
  if anchor.distance_to(guess.center) <= 0.0 { return }
  best = @room.wedge(anchor, (guess.center - anchor.center).angle(), 0.2)
  if best.radius >= @smallest { @offer(:gap, best, discount: middle_discount) }
}
