import ./examples { Example }
import ./helpers { circle_at, stroke }
import ./paints { Scheme }

test "a poster comes back just as it was, pops and all" {
  poster = Poster(Example.sunset.marks(), 300, :crisp, Scheme.orchard.paints()).with_pop(0, 1)
    else panic("the sun can be popped")
  expect json.decode<Stored>(json.encode(stored_form(poster))).to_poster() == poster
}

test "a poster comes back with its layout and its hidden paint, which is still own work" {
  tall = Poster([], 50, :loose, Scheme.orchard.paints(), layout: Layout { size: :inches_24_by_36 })
  marked = tall.with_mark(stroke(3, 90, [(0, -200), (800, -200)])) else panic("it paints")
  poster = marked.with_layout(Layout { size: :a2, orientation: :landscape, margin: 7 })
  expect poster.hidden.has_paint() and poster.holds_own_work
  expect json.decode<Stored>(json.encode(stored_form(poster))).to_poster() == poster
}

test "a stored circle that's in the margin is left out, and the paint there is hidden" {
  poster = Poster([stroke(1, 100, [(50, 300)])], 50, :crisp, Scheme.orchard.paints())
  restored = Stored { ..stored_form(poster), layout: Layout { margin: 1 } }.to_poster()
    else panic("it opens")
  expect poster.foam.bubbles.size == 1 and restored.foam.bubbles.is_empty()
  expect restored.with_layout(Layout {}).foam.ground == poster.foam.ground
}

test "a stored poster gets no more circles than its budget" {
  poster = Poster(Example.fish.marks(), 100, :loose, Scheme.orchard.paints())
  restored = Stored { ..stored_form(poster), budget: 50 }.to_poster()
  expect restored?.foam.circles() == some(poster.foam.circles()[..50].list())
}

test "a stored poster is refused if a pot is missing, or two have one color" {
  stored = stored_form(Poster([], 50, :loose, Scheme.orchard.paints()))
  seven = stored.pots[..7].list()
  expect Stored { ..stored, pots: seven }.to_poster() is none
  expect Stored { ..stored, pots: seven + [seven[0]] }.to_poster() is none
}

test "stored circles that break the rules are left out" {
  poster = Poster([stroke(1, 200, [(300, 300)])], 50, :crisp, Scheme.orchard.paints())
  circles = [circle_at(300, 300, 50), circle_at(310, 300, 50), circle_at(600, 600, 5)]
  restored = Stored { ..stored_form(poster), circles: circles.list() }.to_poster()
  expect restored?.foam.circles() == some([circle_at(300, 300, 50)])
}

test "a poster comes back from storage as own work just if it went in as that" {
  example = Poster([stroke(1, 200, [(300, 300)])], 50, :crisp, Scheme.orchard.paints())
  holds_own_work = each(false, true)
  poster = if holds_own_work { example.with_pop(0, 1) else panic("it pops") } else { example }
  text = json.encode(stored_form(poster))
  expect json.decode<Stored>(text).to_poster()?.holds_own_work == some(holds_own_work)
}

// The page wrote this for a small dab, before it kept track of own work.
const old_dab = concat([
  `{"paint":[{"row":395,"left":398,"right":402,"pot":2},{"row":396,"left":396,"right":404,"pot":2},`,
  `{"row":397,"left":396,"right":404,"pot":2},{"row":398,"left":395,"right":405,"pot":2},`,
  `{"row":399,"left":395,"right":405,"pot":2},{"row":400,"left":395,"right":405,"pot":2},`,
  `{"row":401,"left":395,"right":405,"pot":2},{"row":402,"left":396,"right":404,"pot":2},`,
  `{"row":403,"left":396,"right":404,"pot":2},{"row":404,"left":398,"right":402,"pot":2}],`,
  `"circles":[{"x":40000,"y":40000,"radius":443}],"budget":1000,"detail":"balanced",`,
  `"paper":"#14172e","pots":["#fff3d6","#ffc93c","#ff8a3d","#f2473f","#ff7eb6","#2fc99a",`,
  `"#3a9bff","#8a6cf5"]}`,
])

test "a poster from before own work was tracked opens, and counts as that unless it's blank" {
  stored = json.decode<Stored>(old_dab.utf8_lossy())
  poster = stored.to_poster() else panic("it opens")
  expect poster.foam.circles() == [Circle { x: 40000, y: 40000, radius: 443 }]
  expect poster.holds_own_work and not poster.hidden.has_paint()
  expect poster.layout == Layout { size: :square, orientation: :portrait, margin: 0 }
  expect Stored { ..stored, paint: [], circles: [] }.to_poster()?.holds_own_work == some(false)
}
