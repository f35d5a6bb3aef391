import vectors { Vec2 }
import ./cameras { Camera, sheet }

const marks: List<(Vec2<F64>, F64)> = sheet.printed.marks.map(mark => (mark.vector(), 2.5))

// Berries of a mark's size, a larger seed packet and a smaller full stop.
const clutter: List<(Vec2<F64>, F64)> = [
  (vec2(20, 24), 2.5),
  (vec2(40, 22), 2.5),
  (vec2(42, 58), 2.5),
  (vec2(19, 60), 2.5),
  (vec2(30, 40), 7),
  (vec2(30, 75), 1.5),
]

fn search(camera: Camera, discs: [(Vec2<F64>, F64)]) -> Quad? {
  choose_marks(targets.find(camera.shoot(discs).image), sheet.printed)
}

test "finds the marks among other spots, to within a pixel, from any angle" (camera: Camera) {
  found = search(camera, marks + clutter) else panic("the marks weren't found")
  for i, mark in camera.marks().marks { expect mark.vector_to(found.marks[i]).length() < 1 }
}

test "finds the same marks in a photo with two bytes to a sample" {
  image = Camera { pitch: 20, yaw: -12, roll: 8 }.shoot(marks + clutter).image
  expected = choose_marks(targets.find(image), sheet.printed) else panic("the marks weren't found")
  for (brightest, maxval) in [(1023, 1023), (4095, 65535), (60_000, 65535)] {
    deep = cameras.rescaled(image, brightest, maxval)
    expect choose_marks(targets.find(deep), sheet.printed) == expected
  }
}

test "finds nothing if a mark is hidden, though another spot has its size" {
  var discs = marks + [(vec2(24, 34), 2.5)]
  _ = discs.remove(each(0..4))
  expect search(Camera { pitch: 10, yaw: each(-15, 0, 15), roll: 5 }, discs) is none
}

fn target(x: F64, y: F64, area: F64) -> Target { Target { centre: vec2(x, y), area } }

test "a speck or a weight outside the marks isn't taken for one" {
  corners = sheet.printed.marks.map(mark => target(F64(mark.x), F64(mark.y), 100))
  stray = target(1, 1, each(20.0, 40.0, 250.0, 5000.0))
  expect choose_marks([stray] + corners, sheet.printed) == sheet.printed
}

test "a colour chart's patches don't stand in for the marks when one is hidden" {
  var corners = sheet.printed.marks.map(mark => target(F64(mark.x), F64(mark.y), 100))
  chart = [target(20, 20, 20), target(40, 20, 20), target(40, 50, 20), target(20, 50, 20)]
  expect choose_marks(corners + chart, sheet.printed) == sheet.printed
  _ = corners.remove(each(0..4))
  expect choose_marks(corners + chart, sheet.printed) is none
}

test "too few targets, or targets in a line, give no marks" {
  count = each(0..6)
  in_line = List.filled_by(count, i => target(F64(i) * 20, F64(i) * 10, 100))
  expect choose_marks(in_line, sheet.printed) is none
}
