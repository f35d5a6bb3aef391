// Finds the four of some points that enclose the most, however they're turned or skewed. As in a
// picture, y grows downward.
import vectors { Vec2 }

// Returns the points that a string would touch on its way from the first to the last, if it were
// pulled tight with the others on its right.
fn tight_path(points: [Vec2<F64>]) -> List<Vec2<F64>> {
  var path = List<Vec2<F64>>()
  for point in points {
    while path is [.., from, to] and (to - from).cross(point - to) <= 0 { _ = path.pop() }
    path.push(point)
  }

  path
}

// Returns the corners of the convex hull clockwise, with the first again at the end.
fn hull(points: [Vec2<F64>]) -> List<Vec2<F64>> {
  sorted = points.sorted_by(point => (point.y, point.x))
  tight_path(sorted) + tight_path(sorted.reversed())
}

fn furthest_right(points: [Vec2<F64>], heading: Vec2<F64>) -> Vec2<F64> {
  points.max_by(point => heading.cross(point)) else panic("there are points")
}

// The area is positive if the corners go clockwise.
pub fn enclosed_area(corners: [Vec2<F64>; 4]) -> F64 {
  [a, b, c, d] = corners
  (c - a).cross(d - b) / 2
}

// Returns them clockwise. If the hull has fewer than four corners, some are repeated.
pub fn outermost_four(points: [Vec2<F64>]) -> [Vec2<F64>; 4] {
  require not points.is_empty()

  // Each diagonal's ends are as far as can be from the other diagonal. Parallel lines can touch the
  // hull at two such ends, and can be turned until one of them lies along an edge.
  rim = hull(points)
  var best = [rim[0]; 4]
  for i in 1..rim.size {
    c = furthest_right(rim, rim[i] - rim[i - 1])
    for a in [rim[i - 1], rim[i]] {
      four = [a, furthest_right(rim, a - c), c, furthest_right(rim, c - a)]
      if enclosed_area(four) > enclosed_area(best) { best = four }
    }
  }

  best
}
