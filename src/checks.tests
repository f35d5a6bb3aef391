import random
import vectors { vec2 }
import ./cameras { Camera, sheet }

fn parsed(texts: [Str]) -> List<Check> {
  texts.map(text => Check.read(text) else panic("it's a check mark"))
}

fn lay_out(places: [Str], tolerance: Amount) {
  check_layout(places.flat_map(place => parsed(["{place}@0,0"])), tolerance, sheet)
}

test "a check mark may be on any edge of the sheet, and not a millionth past it" {
  expect lay_out(["0,40", "60,40", "30,0", "30,80"], 0.5) succeeds
  off = each("-0.000001,40", "60.000001,40", "30,-0.000001", "30,80.000001")
  expect lay_out(["30,40", off], 0.5) fails :off_sheet(_)
}

test "a check mark has to be over twice the tolerance from each corner, and from each other one" {
  near = each("6.6,6.8", "53.4,6.8", "54.6,73.2", "5.4,73.2", "30.6,40.8", "20,21")
  expect lay_out(["30,40", "20,20", near], 0.5) fails :too_near(_, _)
  expect lay_out(["30,40", "20,20", near], 0.499999) succeeds
}

test "the largest tolerance doesn't overflow" {
  expect lay_out(["30,40"], 10_000_000_000) fails :too_near(_, _)
}

// The sheet at a pixel to the millimetre.
fn measure_flat(marks: [Str], tolerance: Amount) -> List<Reading> {
  Checks { marks: parsed(marks), tolerance }.measure(homographies.fit(sheet.printed, sheet.printed))
}

fn failure_flat(marks: [Str], tolerance: Amount) -> Failed? {
  _ = measure_flat(marks, tolerance) catch failed { return failed }
  none
}

test "a miss is rounded to the nearest thousandth, and may then be as much as the tolerance" {
  expect measure_flat(["20,30@20.3,30.4", "40,30@40,30.500499"], 0.5).map(it => it.miss)
    == [0.5, 0.5]
  expect failure_flat(["40,30@40,30.500501"], each(0.5, 0.500999))?.fault == :off_by(0.501)
  expect measure_flat(["40,30@40.000499,30"], 0.000001) succeeds
}

test "the first check mark that fails is named, and not the worst" {
  expect failure_flat(["20,30@20,30", "40,30@41,30", "30,50@39,50"], 0.5)
    == Failed { printed: Point { x: 40, y: 30 }, fault: :off_by(1) }
}

test "a miss is in millimetres on the sheet, from any angle" (camera: Camera, seed: u32) {
  var rng = random.new(seed)
  printed = Point.near(vec2(60 * rng.float(), 80 * rng.float())) else panic("it's in range")
  miss = F64(rng.below(1000)) / 1000
  angle = 7 * rng.float()
  place = camera.see(printed.vector() + vec2(angle.cos(), angle.sin()) * miss)
  seen = Point.near(place) else panic("it's in range")
  checks = Checks { marks: [Check { printed, seen }], tolerance: 0.5 }
  homography = homographies.fit(sheet.printed, camera.marks())
  readings = checks.measure(homography) catch failed {
    expect miss > 0.5 and failed == Failed { printed, fault: :off_by(miss) }
    return
  }

  expect miss <= 0.5 and readings == [Reading { printed, seen, miss }]
}
