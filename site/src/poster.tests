import crc
import ./aiming { bubble_at }
import ./circle { cell_of }
import ./coverage { percent_covered }
import ./disc { disc_of }
import ./examples { Example }
import ./ground { Ink, bare }
import ./helpers { are_touching, box, circle_at, paint_box, poster_of, stroke }
import ./paints { Scheme }
import ./point { Point }
import ./stored { stored_form }

fn Poster.after(self, mark: Mark) -> Poster { @with_mark(mark) else panic("the mark paints") }

fn Poster.after_pop(self, index: Size, seed: Int) -> Poster {
  @with_pop(index, seed) else panic("the bubble is large enough to pop")
}

fn Poster.count_of(self, pot: Int) -> Size { @foam.bubbles.count(bubble => bubble.pot == pot) }

fn Poster.checksum(self) -> u32 {
  lines = @foam.bubbles.map(it => "{it.circle.x} {it.circle.y} {it.circle.radius} {it.pot}")
  crc.crc32(0, lines.join(","))
}

// These sums come from the program as it was when every sheet was square.
test "the square sheet paints and pops just as it always has" {
  set_time_limit(2m)
  (example, sums): (Example, [u32; 5]) = each(
    (:fish, [671127187, 150231547, 2576756674, 452435029, 1662477111]),
    (:sunset, [2966876745, 1030956463, 773910337, 1389280993, 2936667447]),
    (:lettering, [3980486130, 162389239, 1577396407, 948903464, 3806503365]),
  )

  first = poster_of(example.marks(), 1000)
  popped = first.after_pop(0, 7)
  marked = popped.after(stroke(2, 90, [(-20, 30), (400, 300), (790, 820)]))
  posters = [first, popped, marked, marked.with_budget(2000), marked.with_detail(:crisp)]
  expect posters.map(poster => poster.checksum()) == sums.list()
}

test "a picture uses four fifths of its budget" {
  expect poster_of(each(Example.all).marks(), 500).foam.bubbles.size == 400
}

test "a new shape takes its share of a full budget, and the old one's bubbles don't move" {
  first = poster_of([stroke(1, 90, [(100, 100), (700, 100)])], 100)
  second = first.after(stroke(2, 90, [(100, 500), (700, 500)]))
  expect first.count_of(1) == 80 and second.foam.bubbles.size == 80
  expect 35 <= second.count_of(2) <= 45
  expect second.foam.bubbles.all(bubble => bubble.pot == 2 or first.foam.bubbles.has(bubble))
}

test "a thin line elsewhere doesn't take a broad stroke's largest bubbles" {
  marks = [stroke(3, 50, [(60, 100), (740, 100)]), stroke(1, 240, [(0, 500), (800, 500)])]
  before = poster_of(marks, 300).with_detail(:crisp)
  largest = before.foam.bubbles.filter(bubble => bubble.pot == 3 and bubble.circle.radius > 2400)
  zigzag = stroke(2, 10, List.filled_by(20, i => (20 + 40 * i, 400 + 200 * (i % 2))))
  after = before.after(zigzag)
  expect largest.size == 14 and after.count_of(2) > 100
  expect largest.count(bubble => after.foam.bubbles.has(bubble)) == 14
}

test "a shape that's widened gets larger bubbles" {
  narrow = poster_of([stroke(1, 100, [(100, 300), (700, 300)])], 200)
  wide = narrow.after(stroke(1, 100, [(100, 390), (700, 390)]))
  expect wide.foam.bubbles[0].circle.radius.ceil_div(100) == 95
}

test "a bubble of an untouched shape goes if it leans over paint that's erased" {
  var ground = box(0, 0, 300, 300)
  paint_box(edit ground, 0, 300, 300, 400, 2)
  (leaning, clear) = (circle_at(150, 260, 50), circle_at(50, 50, 40))
  var foam = Foam(Frozen.of(ground), 100)
  foam.add_up_to(2, [leaning, clear])

  poster = Poster { ..poster_of([], 100), foam }.after(stroke(bare, 2, [(150, 305)]))
  expect poster.foam.circles().has(clear) and not poster.foam.circles().has(leaning)
  expect poster.foam.circles().any(circle => not are_apart(circle, leaning))
}

test "on a full budget, a large bubble that leaned over erased paint still leaves no hole" {
  marks = [stroke(2, 60, [(100, 430), (700, 430)]), stroke(1, 200, [(100, 300), (700, 300)])]
  var full = poster_of(marks, 50).with_detail(:loose)
  for seed in 0..8 { full = full.after_pop(1, seed) }
  leaning = full.foam.bubbles[0].circle
  expect full.foam.spare() == 0 and leaning.y + leaning.radius > 40_900

  after = full.after(stroke(bare, 10, [(leaning.x / 100, 412)])).foam.circles()
  expect not after.has(leaning)
  expect after.any(circle => not are_apart(circle, leaning) and circle.radius > 9000)
}

test "a mark that changes nothing is no change, and erasing everything leaves no bubbles" {
  dab = stroke(1, 100, [(300, 300)])
  expect poster_of([dab], 100).with_mark(dab) is none
  expect poster_of([], 100).with_mark(stroke(bare, 100, [(300, 300)])) is none
  expect poster_of([dab], 100).after(stroke(bare, 120, [(300, 300)])).foam.bubbles.is_empty()
}

test "changing the budget adds or drops bubbles without moving the rest" {
  middling = poster_of(Example.fish.marks(), 500)
  (lean, rich) = (middling.with_budget(100), middling.with_budget(1000))
  expect lean.foam.bubbles.size == 80 and rich.foam.bubbles.size == 800
  expect lean.foam.bubbles.all(bubble => middling.foam.bubbles.has(bubble))
  expect middling.foam.bubbles.all(bubble => rich.foam.bubbles.has(bubble))
}

fn new_circles(before: Poster, after: Poster) -> List<Circle> {
  after.foam.circles()[before.foam.bubbles.size - 1..].list()
}

// How much of a popped circle's own space the added ones cover, found by trying points all over it.
fn percent_refilled(popped: Circle, added: [Circle]) -> Int {
  var tried = 0, covered = 0
  for down in -50..=50 {
    for across in -50..=50 {
      if across * across + down * down >= 50 * 50 { continue }
      (x, y) = (popped.x + popped.radius * across / 50, popped.y + popped.radius * down / 50)
      tried += 1
      if added.any(it => (it.x - x).pow(2) + (it.y - y).pow(2) < it.radius.pow(2)) { covered += 1 }
    }
  }

  covered * 100 / tried
}

test "a pop refills most of its space with circles that touch their neighbors" {
  before = poster_of(Example.fish.marks(), 1000)
  index = each(0, 3, 20, 100)
  after = before.after_pop(index, 7)
  added = new_circles(before, after)
  expect added.size >= 3
  expect added.all(circle => after.foam.circles().any(other => are_touching(circle, other)))

  popped = before.foam.bubbles[index].circle
  expect added.sum(circle => circle.radius.pow(2)) * 100 > popped.radius.pow(2) * 80
}

test "a refill of just two circles takes the large gap, and not a small one on a border" {
  set_time_limit(2m)
  crisp = poster_of(Example.fish.marks(), 1000).with_detail(:crisp)
  before = Poster { ..crisp, foam: crisp.foam.with_budget(801) }
  for index in 0..120 {
    added = new_circles(before, before.after_pop(index, index))
    expect percent_refilled(before.foam.bubbles[index].circle, added) >= 45
  }
}

test "a refill of just two circles goes in the popped one's space, and not in a hole beside it" {
  var before = poster_of(Example.fish.marks(), 50)
  for seed in 0..3 { before = before.after_pop(0, seed) }
  expect before.foam.spare() == 1
  for index, bubble in before.foam.bubbles {
    expect percent_refilled(bubble.circle, new_circles(before, before.after_pop(index, 1))) >= 45
  }
}

type Few = Int where 1 <= it <= 12
type Spare = Int where 0 <= it <= 6

// So few bubbles leave large holes, which compete with the popped one's space for the refill.
test "any pop covers 45% of its space again, however little is spare" (
  example: Example,
  level: Detail,
  count: Few,
  spare: Spare,
  seed: u8,
) {
  set_time_limit(5m)
  poster = Poster(example.marks(), 50, level, Scheme.midnight.paints())
  var foam = Foam(poster.foam.ground, count + spare)
  foam.add_up_to(count, poster.foam.circles())
  before = Poster { ..poster, foam }
  for index, bubble in before.foam.bubbles {
    added = new_circles(before, before.after_pop(index, seed))
    expect percent_refilled(bubble.circle, added) >= 45
  }
}

test "each seed refills a lone bubble in its own way" {
  before = poster_of([stroke(1, 200, [(300, 300)])], 100)
  expect new_circles(before, before.after_pop(0, 1)) != new_circles(before, before.after_pop(0, 2))
}

test "popping one spot over and over always refills it, until what's there is too small to pop" {
  var poster = poster_of([stroke(1, 70, [(400, 400)])], 1000), seed = each(0..8) * 100
  loop {
    index = bubble_at(poster.foam, Point { x: 400.0, y: 400.0 }, 5.0) else panic("a bubble is near")
    popped = poster.foam.bubbles[index].circle
    after = poster.with_pop(index, seed) else {
      expect 50 <= popped.radius < 65
      return
    }

    added = new_circles(poster, after)
    expect added.all(circle => circle.radius >= 50)
    expect added.sum(circle => circle.radius.pow(2)) * 2 > popped.radius.pow(2)
    poster = after
    seed += 1
  }
}

test "the smallest bubble that's packed can be popped" {
  poster = poster_of([stroke(1, 40, [(100, 100), (200, 150)])], 1000).with_detail(:crisp)
  circles = poster.foam.circles()
  smallest = circles.min_by(circle => circle.radius) else panic("there are bubbles")
  expect smallest.radius < 105
  expect poster.with_pop(circles.find(smallest) else panic("it's there"), 1) is not none
}

test "a pop's refill outlasts a mark on another shape" {
  popped = poster_of([stroke(1, 200, [(300, 300)])], 1000).after_pop(0, 1)
  later = popped.after(stroke(2, 100, [(650, 650)]))
  expect popped.foam.bubbles.all(bubble => later.foam.bubbles.has(bubble))
}

test "once pops have spent the budget, a pop still leaves a bubble, and a larger budget keeps them" {
  var poster = poster_of(Example.fish.marks(), 100)
  for seed in 0..8 { poster = poster.after_pop(0, seed) }
  expect poster.foam.spare() == 0
  expect poster.after_pop(0, 9).foam.bubbles.size == 100
  expect poster.with_budget(110).foam.bubbles.size == 100
}

test "once pops have spent the budget, raising it only adds and lowering it only drops" {
  var spent = poster_of(Example.sunset.marks(), 1000)
  for seed in 0..30 { spent = spent.after_pop(0, seed) }
  expect spent.foam.spare() == 0
  expect spent.with_budget(1050).foam.bubbles == spent.foam.bubbles

  (lean, rich) = (spent.with_budget(950).foam.bubbles, spent.with_budget(1500).foam.bubbles)
  expect lean.size == 760 and lean.all(bubble => spent.foam.bubbles.has(bubble))
  expect rich.size == 1200 and rich[..1000] == spent.foam.bubbles
}

test "once pops have spent the budget, a dab elsewhere adds no bubble but its own" {
  var spent = poster_of(Example.sunset.marks(), 1000)
  for seed in 0..30 { spent = spent.after_pop(0, seed) }
  marked = spent.after(stroke(2, 30, [(500, 30)])).foam
  [new] = marked.circles().filter(circle => not spent.foam.circles().has(circle))
    else panic("there's one new bubble")
  expect marked.bubbles.size == 800 and disc_of(new).radius.is_near(15.0, 1.0)
  expect spent.foam.circles().all(circle => marked.circles().has(circle) or circle.radius < 1000)
}

test "erasing one shape gives its share of the budget to the others" {
  (upper, lower) = ([(100, 100), (700, 100)], [(100, 500), (700, 500)])
  both = poster_of([stroke(1, 90, upper), stroke(2, 90, lower)], 100)
  one = both.after(stroke(bare, 100, lower))
  expect both.count_of(1) < 50 and one.count_of(1) == 80
  expect both.foam.bubbles.all(bubble => bubble.pot == 2 or one.foam.bubbles.has(bubble))
}

test "a lower budget drops the small bubbles, wherever they are in the list" {
  poster = poster_of([stroke(1, 200, [(100, 300), (700, 300)])], 300).after_pop(0, 1)
  lean = poster.with_budget(50).foam.circles()
  expect lean.size == 40
  expect poster.foam.circles().all(circle => lean.has(circle) or circle.radius < 1500)
}

test "a mark or a pop makes a poster own work, and no setting makes or unmakes that" {
  example = poster_of([stroke(1, 200, [(300, 300)])], 100)
  expect not example.holds_own_work
  expect not example.with_budget(each(50, 200)).with_detail(:loose).holds_own_work
  for worked in [
    example.after(stroke(2, 20, [(600, 600)])),
    example.after(stroke(bare, 20, [(300, 300)])),
    example.after_pop(0, 1),
  ] {
    expect worked.holds_own_work
    expect worked.with_budget(50).with_budget(200).with_detail(:loose).holds_own_work
  }
}

test "own work lasts while one cell has paint, even with no bubble on it" {
  dabs = poster_of([], 100).after(stroke(1, 20, [(400, 400)])).after(stroke(1, 2, [(0, 0)]))
  speck = dabs.after(stroke(bare, 100, [(400, 400)]))
  expect speck.foam.ground.painted_cells() == 1 and speck.foam.bubbles.is_empty()
  expect speck.holds_own_work and not speck.after(stroke(bare, 10, [(0, 0)])).holds_own_work
}

test "a layout that hides and reveals no paint leaves every bubble, refills included" {
  popped = poster_of(Example.fish.marks(), 1000).after_pop(0, 1)
  moved = popped.with_layout(Layout { size: each(:a3, :letter), orientation: :landscape })
  expect popped.foam.bubbles.size > 800 and moved.foam.bubbles == popped.foam.bubbles
  expect not moved.hidden.has_paint() and moved.with_layout(Layout {}) == popped
}

test "hiding and revealing paint act on the bubbles as erasing and painting it do" {
  (tall, short) = (Layout { size: :a3 }, Layout { size: :letter, margin: 3 })
  bar = stroke(2, 40, [(100, -140), (700, -140)])
  both = poster_of([stroke(1, 90, [(100, 300), (700, 300)])], 100).with_layout(tall).after(bar)
  (hidden, erased) = (both.with_layout(short), both.after(Mark { ..bar, ink: bare }))
  expect both.count_of(2) > 10 and hidden.hidden.has_paint()
  expect hidden.foam.bubbles == erased.foam.bubbles
  expect percent_covered(hidden.foam) == percent_covered(erased.foam)
  expect hidden.with_layout(tall) == erased.after(bar)
}

test "a mark changes no hidden paint, and puts none in the margin" {
  plain = poster_of([stroke(1, 60, [(30, 400)])], 100)
  framed = plain.with_layout(Layout { size: :a4, margin: 21 })
  expect framed.foam.bubbles.is_empty() and percent_covered(framed.foam) is none
  expect framed.with_mark(stroke(each(bare, 2), 100, [(20, 400), (20, 900)])) is none
  expect framed.with_layout(Layout {}) == plain
}

test "a picture goes on the middle 800 by 800 cells, and what's in the margin is hidden" {
  layout = Layout { size: :a4, margin: 10 }
  framed = Poster(Example.fish.marks(), 50, :balanced, Scheme.midnight.paints(), layout: layout)
  whole = framed.with_layout(Layout { size: :inches_24_by_36 })
  expect framed.hidden.has_paint() and not whole.hidden.has_paint() and not whole.holds_own_work
  expect whole.foam.ground.has_same_paint_as(poster_of(Example.fish.marks(), 50).foam.ground.value)
}

test "own work lasts while any paint is hidden" {
  far = poster_of([], 100).with_layout(Layout { size: :a3 }).after(stroke(1, 20, [(400, -100)]))
  dabbed = far.with_layout(Layout {}).after(stroke(1, 20, [(400, 400)]))
  erased = dabbed.after(stroke(bare, 100, [(400, 400)]))
  expect not erased.foam.ground.has_paint() and erased.holds_own_work
}

test "recoloring needs a usable cell that has another paint" {
  framed = poster_of([stroke(2, 100, [(0, 400), (400, 400)])], 100)
    .with_layout(Layout { size: :a4, margin: 21 })
  for (column, row) in [(400, 100), (79, 400), (-5000, 5000)] {
    expect framed.with_recoloring(column, row, 7) fails NothingToRecolor.no_paint
  }

  expect framed.with_recoloring(80, 400, 2) fails NothingToRecolor.same_paint
  expect framed.with_recoloring(80, 400, 7).count_of(7) == framed.foam.bubbles.size
}

test "recoloring keeps every circle, even once pops have spent the budget" {
  var spent = poster_of(Example.sunset.marks(), 100)
  for seed in 0..8 { spent = spent.after_pop(0, seed) }
  after = spent.with_recoloring(297, 320, 8)
  expect spent.foam.spare() == 0 and after.foam.circles() == spent.foam.circles()
  expect spent.count_of(2) > 5 and after.count_of(2) == 0
}

test "a bubble across a border takes the paint that covers most of it after a recoloring" {
  // The bubble's center is on the middle stripe. From the left, they have 37%, 25% and 37% of it.
  var ground = box(0, 0, 40, 100)
  paint_box(edit ground, 40, 0, 60, 100, 2)
  paint_box(edit ground, 60, 0, 100, 100, 3)
  var foam = Foam(Frozen.of(ground), 100)
  foam.add(circle_at(50, 50, 50))
  striped = Poster { ..poster_of([], 100), foam }

  (column, pot, color) = each((50, 4, 1), (50, 3, 3), (0, 2, 2), (0, 4, 3), (99, 4, 1))
  expect striped.count_of(1) == 1 and striped.with_recoloring(column, 50, pot).count_of(color) == 1
}

test "hidden paint isn't recolored, and doesn't join the two ends of a shape" {
  hook = stroke(2, 40, [(300, 200), (30, 200), (30, 600), (300, 600)])
  framed = poster_of([hook], 100).with_layout(Layout { size: :a4, margin: 21 })
  whole = framed.with_recoloring(300, 200, 7).with_layout(Layout {}).foam.ground
  inks = [(80, 200), (79, 200), (30, 400), (300, 600)].map(((x, y)) => whole.ink(x, y))
  expect inks == [7, 2, 2, 2]
}

test "a recolored shape is ordinary paint, and makes one shape with its like beside it" {
  (upper, lower) = ([(100, 300), (700, 300)], [(100, 390), (700, 390)])
  joined =
    poster_of([stroke(1, 100, upper), stroke(2, 100, lower)], 200).with_recoloring(400, 400, 1)
  painted = poster_of([stroke(1, 100, upper), stroke(1, 100, lower)], 200)
  expect joined.holds_own_work
    and joined.with_detail(:crisp).foam == painted.with_detail(:crisp).foam
  expect joined.with_recoloring(400, 400, 5).count_of(5) == 160
}

// Marks lie on a coarse grid, which runs past the sheets, so that they often cross and meet an
// edge.
type Spot = Int where -3 <= it <= 11
type Width = Int where 1 <= it <= 20

type Step =
  | brush(ink: Ink, width: Width, from: (Spot, Spot), to: (Spot, Spot))
  | pop(which: u8, seed: u8)
  | recolor(which: u8, pot: Pot)
  | budget(Budget)
  | detail(Detail)
  | layout(Layout)

fn Poster.after_step(self, step: Step) -> Poster {
  match step {
    :brush(ink, width, from, to) => {
      mark = stroke(ink, width * 8, [from, to].map(((x, y)) => (x * 97, y * 97)))
      @with_mark(mark) else self
    }
    :pop(_, _) | :recolor(_, _) if @foam.bubbles.is_empty() => self
    :pop(which, seed) => {
      index = Int(which) % @foam.bubbles.size
      after = @with_pop(index, seed) else return self
      expect percent_refilled(@foam.bubbles[index].circle, new_circles(self, after)) >= 45
      after
    }
    :recolor(which, pot) => {
      circle = @foam.bubbles[Int(which) % @foam.bubbles.size].circle
      @with_recoloring(cell_of(circle.x), cell_of(circle.y), pot) catch :same_paint { self }
    }
    :budget(budget) => @with_budget(budget)
    :detail(level) => @with_detail(level)
    :layout(layout) => @with_layout(layout)
  }
}

// The rules are proved, so this is after what they leave out: a panic in the search, a search
// whose proposals are refused, a meager refill, and a poster that doesn't come back from storage.
test "after any steps, the rules accept all that the search proposes" (
  first: Layout,
  steps: [Step; 4],
) {
  set_time_limit(10m)
  var poster = poster_of([stroke(1, 150, [(200, 300), (500, 400)])], 200).with_layout(first)
  for step in steps {
    poster = poster.after_step(step)
    kept = poster.foam.circles()
    circles = pack(poster.foam.ground, poster.detail, kept, kept.size + 30)
    var foam = poster.foam.with_budget(kept.size + circles.size)
    expect circles.all(circle => foam.add(circle))
  }

  expect stored_form(poster).to_poster() == poster
}
