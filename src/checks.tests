import random
import vectors { vec2 }
import ./testing/exact_model { Scene }
import ./testing/painter { on_table }
import ./testing/pinhole { Pose, Spot, disc, life_size, sheet }
import ./testing/points { point }

fn parsed(texts: [Str]) -> List<Check> {
  texts.map(text => Check.read(text) else panic("it's a check mark"))
}

fn lay_out(places: [Str], tolerance: Amount) { validate_layout(parsed(places), tolerance, sheet) }

test "a check mark may be on any edge of the sheet, and not a millionth past it" {
  expect lay_out(["0,40", "100,40", "30,0", "30,140"], 0.5) succeeds
  off = each("-0.000001,40", "100.000001,40", "30,-0.000001", "30,140.000001")
  expect lay_out(["30,40", off], 0.5) fails :off_sheet(_)
}

test "a check mark has to be over twice the tolerance from each corner, and from each other one" {
  near = each("10.6,10.8", "89.4,10.8", "90.6,129.2", "9.4,129.2", "30.6,40.8", "20,21")
  expect lay_out(["30,40", "20,20", near], 0.5) fails :too_near(_, _)
  expect lay_out(["30,40", "20,20", near], 0.499999) succeeds
}

test "the largest tolerance doesn't overflow" {
  expect lay_out(["30,40"], 10_000_000_000) fails :too_near(_, _)
}

// The sheet at a pixel to the millimetre.
fn measure_flat(
  marks: [Str],
  tolerance: Amount,
  spots: List<Spot> = [],
  size: Amount? = none,
) -> List<Measurement> {
  checks = Checks(parsed(marks), tolerance, size, spots.map(spot => life_size.target(spot)))
  checks.verify_thoroughly(sheet.printed, homographies.fit(sheet.printed, sheet.printed))
}

fn failure_flat(
  marks: [Str],
  tolerance: Amount,
  spots: List<Spot> = [],
  size: Amount? = none,
) -> Failed? {
  _ = measure_flat(marks, tolerance, spots, size) catch failed { return failed }
  none
}

test "a miss is rounded to the nearest thousandth, and may then be as much as the tolerance" {
  expect measure_flat(["20,30@20.3,30.4", "40,30@40,30.500499"], 0.5).map(it => it.miss)
    == [0.5, 0.5]
  expect failure_flat(["40,30@40,30.500501"], each(0.5, 0.500999))?.fault == :off_by(0.501)
  expect measure_flat(["40,30@40.000499,30"], 0.000001) succeeds
}

test "the first check mark that fails is named, and not the worst" {
  expect failure_flat(["20,30@20,30", "40,30@41,30", "30,50@39,50"], 0.5)
    == Failed { printed: Point { x: 40, y: 30 }, fault: :off_by(1) }
}

test "a miss is in millimetres on the sheet, from any angle" (pose: Pose, seed: u32) {
  camera = pose.camera()
  var rng = random.new(seed)
  printed = point(vec2(100 * rng.float(), 140 * rng.float()))
  miss = F64(rng.below(1000)) / 1000
  angle = 7 * rng.float()
  place = camera.see(printed.vector() + vec2(angle.cos(), angle.sin()) * miss)
  seen = point(place)
  mark = Check { printed, seen: if rng.below(2) == 0 { seen } else { none } }
  spots = [Target { centre: place, area: 1e-9 }]
  checks = Checks([mark], 0.5, none, spots)
  homography = homographies.fit(sheet.printed, camera.marks())
  measurements = checks.verify_thoroughly(camera.marks(), homography) catch Failed(failed) {
    expect miss > 0.5 and failed == Failed { printed, fault: :off_by(miss) }
    return
  }

  expect miss <= 0.5 and measurements == [Measurement { printed, seen, miss }]
}

test "a check mark that's searched for is the spot with the least miss, whatever its size" {
  spots = [disc(20, 30.4, 5), disc(20.1, 30, 9), disc(19.7, 30, 5), disc(40, 33, 5)]
  expect measure_flat(["20,30"], 0.5, spots).map(it => (it.seen.text(), it.miss))
    == [("20.1,30", 0.1)]
  expect failure_flat(["40,30"], 0.5, spots)?.fault == :off_by(3)
  expect failure_flat(["40,30"], 0.5)?.fault == :no_spot
}

test "a corner's spot is no check mark, even if the corner is given off its centre" {
  spots = [disc(10, 10, 5), disc(90, 12.4, 5), disc(88.3, 128.3, 5), disc(10, 130, 5)]
  expect failure_flat(["90,12.5"], 0.5, spots)?.fault == :no_spot
}

test "a check mark that's the nearest spot to a hidden corner isn't taken for that corner" {
  expect measure_flat(["90,12.6"], 0.5, [disc(90, 12.6, 5)]) succeeds
}

test "given a size, only a spot within a tenth of it is a check mark, unless a place is given" {
  (across, counts) = each((4.499, false), (4.501, true), (5.499, true), (5.501, false))
  spots = [disc(20, 30, across), disc(20, 37, 5)]
  expect failure_flat(["20,30"], 0.5, spots, 5)?.fault == if counts { none } else { :off_by(7) }
  expect measure_flat(["20,30@20,30"], 0.5, spots, 5) succeeds
}

test "given a size, finds a check mark in a photo from any angle" (pose: Pose) {
  camera = pose.camera()
  spots = targets.find(on_table(pose, [disc(75, 105, 10), disc(25, 35, 13.3)]))
  homography = homographies.fit(sheet.printed, camera.marks())
  checks = Checks(parsed(["75,105"]), 0.5, 10, spots)
  expect checks.verify_thoroughly(camera.marks(), homography) succeeds
  expect Checks { ..checks, marks: parsed(["25,35"]) }.verify_thoroughly(
    camera.marks(),
    homography,
  ) fails _
}

// Tries a check mark on a random fit, which may have its horizon on the sheet, among spots that
// miss by about the tolerance. Returns whether it passes.
fn expect_agreement(edit rng: random.Rng) -> Bool {
  scene = Scene.random(edit rng)
  corners = scene.seen_marks()
  homography = homographies.fit(scene.printed_marks(), corners)
  printed = point(vec2(rng.float(), rng.float()) * 14)
  tolerances: [Amount; 3] = [0.001, 0.5, 4]
  tolerance = tolerances[rng.below(3)]
  var spots = List<Target>()
  for _ in 0..rng.below(5) {
    angle = [F64(rng.below(4)) * pi / 2, 7 * rng.float()][rng.below(2)]
    miss = F64(tolerance) + 0.0015 * rng.float()
    place = homography.to_photo(printed.vector() + vec2(angle.cos(), angle.sin()) * miss)
    if place is some(centre) and centre.length() < 1e6 { spots.push(Target { centre, area: 1 }) }
  }

  checks = Checks([Check { printed, seen: none }], tolerance, none, spots)
  _ = checks.verify_thoroughly(corners, homography) catch _ {
    expect not checks.verify_quickly(corners, homography)
    return false
  }

  expect checks.verify_quickly(corners, homography)
  true
}

test "the quick way to verify a check mark accepts just what the thorough way does" {
  var rng = random.new(4), passed = 0
  for _ in 0..20_000 {
    if expect_agreement(edit rng) { passed += 1 }
  }

  expect 2000 < passed < 18_000
}
