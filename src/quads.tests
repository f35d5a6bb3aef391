import ./testing/points { quad_of, rectangle }

fn problem(places: [(F64, F64); 4]) -> Problem? {
  _ = quad_of(per_corner(i => vec2(places[i].0, places[i].1))) catch e { return e }
  none
}

test "each wrong order is refused with its reason" {
  places = [(12.0, 9.5), (90.0, 14.0), (99.0, 130.0), (3.0, 120.0)]
  [a, b, c, d] = places
  expect problem([a, b, c, d]) is none
  expect problem(each([b, c, d, a], [c, d, a, b], [d, a, b, c])) == :wrong_start
  expect problem(each([a, d, c, b], [d, c, b, a])) == :anticlockwise
  expect problem(each([a, b, d, c], [a, c, b, d], [a, c, d, b], [a, d, b, c])) == :folded
}

test "a mark inside the other three folds the sheet" {
  expect problem([(0, 0), (100, 0), (30, 30), (0, 100)]) == :folded
}

test "three marks are in a line below a hundredth of their length" {
  expect problem([(0, 0), (50, -1), (100, 0), (50, 80)]) is none
  expect problem([(0, 0), (50, each(-0.999999, 0.0, 0.5)), (100, 0), (50, 80)]) == :nearly_in_line
}

test "marks in the same place are in a line" {
  expect problem([(0, 0), (0, 0), (100, 100), (0, 100)]) == :nearly_in_line
  expect problem([(5, 5), (5, 5), (5, 5), (5, 5)]) == :nearly_in_line
}

test "of two marks that are equally near the top left, the higher is first" {
  expect problem([(50, 0), (100, 50), (50, 100), (0, 50)]) is none
  expect problem([(0, 50), (50, 0), (100, 50), (50, 100)]) == :wrong_start
}

test "the furthest marks don't overflow, and further ones are out of range" {
  expect problem([(-1e10, -1e10), (1e10, -1e10), (1e10, 1e10), (-1e10, 1e10)]) is none
  expect Point.near(vec2(0, each(1.1e10, -1e300, F64.nan()))) is none
}

test "one order of a tilted sheet's marks is accepted" (shifts: [(u8, u8); 4]) {
  corners = [(0, 0), (1000, 0), (1000, 1400), (0, 1400)]
  places = per_corner(i => {
    (F64(corners[i].0 + shifts[i].0), F64(corners[i].1 + shifts[i].1))
  })

  for code in 0..256 {
    order = [code / 64, code / 16 % 4, code / 4 % 4, code % 4]
    expect (problem(per_corner(i => places[order[i]])) is none) == (order == [0, 1, 2, 3])
  }
}

fn box(width: F64, height: F64) -> Quad { rectangle(0, 0, width, height) }

test "a sheet on its side is told from one that's tilted or nearly square" {
  expect box(400, 270).looks_sideways(box(27, 40))
  expect box(270, 400).looks_sideways(box(40, 27))
  expect not box(270, each(280.0, 400.0, 700.0)).looks_sideways(box(27, 40))
  expect not box(105, 100).looks_sideways(box(100, 105))
}

test "a sheet looks sideways once it's stretched by more than 1.3" {
  expect box(118, 100).looks_sideways(box(90, 100))
  expect not box(116, 100).looks_sideways(box(90, 100))
}

test "a mark is rounded to the nearest millionth" {
  expect Point.read("1.0000006,-2.0000006") == Point { x: 1.000001, y: -2.000001 }
  expect Point.read("1.0000004,-2.0000004") == Point { x: 1, y: -2 }
}
