import ./examples { Example }
import ./helpers { circle_at, stroke }
import ./paints { Scheme }

test "a poster comes back just as it was, pops and all" {
  poster = Poster(Example.sunset.marks(), 300, :crisp, Scheme.orchard.paints()).with_pop(0, 1)
    else panic("the sun can be popped")
  expect json.decode<Stored>(json.encode(stored_form(poster))).to_poster() == poster
}

test "a stored poster gets no more circles than its budget" {
  poster = Poster(Example.fish.marks(), 100, :loose, Scheme.orchard.paints())
  restored = Stored { ..stored_form(poster), budget: 50 }.to_poster()
  expect restored?.foam.circles() == some(poster.foam.circles()[..50].list())
}

test "a stored poster is refused if a pot is missing, or two have one color" {
  stored = stored_form(Poster([], 50, :loose, Scheme.orchard.paints()))
  seven = stored.pots[..7].list()
  expect Stored { ..stored, pots: seven }.to_poster() is none
  expect Stored { ..stored, pots: seven + [seven[0]] }.to_poster() is none
}

test "stored circles that break the rules are left out" {
  poster = Poster([stroke(1, 200, [(300, 300)])], 50, :crisp, Scheme.orchard.paints())
  circles = [circle_at(300, 300, 50), circle_at(310, 300, 50), circle_at(600, 600, 5)]
  restored = Stored { ..stored_form(poster), circles: circles.list() }.to_poster()
  expect restored?.foam.circles() == some([circle_at(300, 300, 50)])
}
