import vectors { vec2 }

// With so few places, points often coincide or line up.
type Place = Int where 0 <= it < 7
type Places = List<(Place, Place)> where 1 <= it.size <= 9

test "no four of the points enclose more than the outermost four" (places: Places) {
  points = places.map(((x, y)) => vec2(F64(x), F64(y)))
  four = outermost_four(points)
  expect four.all(corner => points.has(corner))
  most = enclosed_area(four)
  expect points.all(a => points.all(b => points.all(c => points.all(d => {
    enclosed_area([a, b, c, d]) <= most
  }))))
}
