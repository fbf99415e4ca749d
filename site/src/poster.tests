import ./examples { Example }
import ./ground { bare }
import ./helpers { stroke }
import ./paints { Scheme }

fn poster_of(marks: [Mark], budget: Budget) -> Poster {
  Poster(marks, budget, :balanced, Scheme.midnight.paints())
}

fn Poster.after(self, mark: Mark) -> Poster { @with_mark(mark) else panic("the mark paints") }

fn Poster.count_of(self, pot: Int) -> Size { @foam.bubbles.count(bubble => bubble.pot == pot) }

test "a picture uses four fifths of its budget" {
  expect poster_of(each(Example.all).marks(), 500).foam.bubbles.size == 400
}

test "a new shape takes its share of a full budget, and the old one's bubbles don't move" {
  first = poster_of([stroke(1, 90, [(100, 100), (700, 100)])], 100)
  second = first.after(stroke(2, 90, [(100, 500), (700, 500)]))
  expect first.count_of(1) == 80 and second.foam.bubbles.size == 80
  expect 35 <= second.count_of(2) <= 45
  expect second.foam.bubbles.all(bubble => bubble.pot == 2 or first.foam.bubbles.has(bubble))
}

test "a shape that's widened gets larger bubbles" {
  narrow = poster_of([stroke(1, 100, [(100, 300), (700, 300)])], 200)
  wide = narrow.after(stroke(1, 100, [(100, 390), (700, 390)]))
  expect wide.foam.bubbles[0].circle.radius.ceil_div(100) == 95
}

test "a mark that changes nothing is no change, and erasing everything leaves no bubbles" {
  dab = stroke(1, 100, [(300, 300)])
  expect poster_of([dab], 100).with_mark(dab) is none
  expect poster_of([], 100).with_mark(stroke(bare, 100, [(300, 300)])) is none
  expect poster_of([dab], 100).after(stroke(bare, 120, [(300, 300)])).foam.bubbles.is_empty()
}

test "changing the budget adds or drops bubbles without moving the rest" {
  middling = poster_of(Example.fish.marks(), 500)
  (lean, rich) = (middling.with_budget(100), middling.with_budget(1000))
  expect lean.foam.bubbles.size == 80 and rich.foam.bubbles.size == 800
  expect lean.foam.bubbles.all(bubble => middling.foam.bubbles.has(bubble))
  expect middling.foam.bubbles.all(bubble => rich.foam.bubbles.has(bubble))
}
