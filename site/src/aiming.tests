import ./helpers { poster_of, stroke }

test "a point finds the bubble that it's in, or one that's very near" {
  poster = poster_of([stroke(1, 200, [(300, 300)]), stroke(2, 100, [(600, 300)])], 100)
  found = [300.0, 402.0, 450.0, 640.0].map(x => bubble_at(poster.foam, Point { x, y: 300.0 }, 4.0))
  expect found == [some(0), some(0), none, some(1)]
}
