import ./examples { Example }
import ./helpers { circle_at, stroke }
import ./paints { Scheme }

test "a poster comes back just as it was, pops and all" {
  poster = Poster(Example.sunset.marks(), 300, :crisp, Scheme.orchard.paints()).with_pop(0, 1)
    else panic("the sun can be popped")
  expect json.decode<Stored>(json.encode(stored_form(poster))).to_poster() == poster
}

test "stored circles that break the rules are left out" {
  poster = Poster([stroke(1, 200, [(300, 300)])], 50, :crisp, Scheme.orchard.paints())
  circles = [circle_at(300, 300, 50), circle_at(310, 300, 50), circle_at(600, 600, 5)]
  restored = Stored { ..stored_form(poster), circles: circles.list() }.to_poster()
  expect restored?.foam.circles() == some([circle_at(300, 300, 50)])
}
