// The search when nothing is known but where the marks are printed.
import random
import vectors { vec2 }
import ../quads { Quad }
import ../search { choose_marks }
import ../targets
import ../testing/draws { between }
import ../testing/painter { on_table, rescaled }
import ../testing/pinhole { Camera, Pose, Spot, disc, sheet }
import ../testing/spot_sets {
  cluttered, corners_of, marks_of_area, marks_seen_by, seen_by, strays_seen_by, target,
}

fn search(pose: Pose, spots: [Spot]) -> Quad {
  choose_marks(targets.find(on_table(pose, spots)), sheet.printed).marks
}

test "finds the marks among other spots, to within a pixel, from any angle" (pose: Pose) {
  camera = pose.camera()
  found = search(pose, cluttered)
  for i, mark in camera.marks().marks { expect mark.vector_to(found.marks[i]).length() < 1 }
}

test "finds the same marks in a photo with two bytes to a sample" {
  photo = on_table(Pose { pitch: 20, yaw: -12, roll: 8 }, cluttered)
  expected = choose_marks(targets.find(photo), sheet.printed)
  for (brightest, maxval) in [(1023, 1023), (4095, 65535), (60_000, 65535)] {
    deep = rescaled(photo, brightest, maxval)
    expect choose_marks(targets.find(deep), sheet.printed) == expected
  }
}

test "the marks are chosen if all the other spots are well inside them" (pose: Pose, seed: u32) {
  camera = pose.camera()
  var rng = random.new(seed)
  var found = marks_seen_by(camera, edit rng)
  for _ in 0..rng.below(40) {
    centre = vec2(between(edit rng, 30, 70), between(edit rng, 40, 100))
    found.push(seen_by(camera, centre, between(edit rng, 0.5, 2)))
  }

  expect choose_marks(found, sheet.printed).marks == camera.marks()
}

test "a speck or a weight outside the marks isn't taken for a mark" {
  corners = marks_of_area(100)
  stray = target(2, 1, each(20.0, 40.0, 250.0, 5000.0))
  expect choose_marks([stray] + corners, sheet.printed).marks == sheet.printed
}

test "a stray beside an edge doesn't hide the marks, though it would enclose more" {
  found = marks_of_area(20) + [target(-20, 49, 20)]
  expect choose_marks(found, sheet.printed).marks == sheet.printed
}

test "from close by, a speck and a weight outside the marks don't hide them" {
  camera = Camera { tilt: 40, direction: each(0.0, 35.0), scale: 20 }
  spots = pinhole.marks(2) + [disc(95, 135, 1.4), disc(0, 0, 3)]
  expect choose_marks(spots.map(spot => camera.target(spot)), sheet.printed).marks == camera.marks()
}

test "too few targets, or targets in a line, give no marks" {
  count = each(0..6)
  in_line = List.filled_by(count, i => target(F64(i) * 20, F64(i) * 10, 100))
  expect choose_marks(in_line, sheet.printed) fails :not_found
}

test "finds nothing if a mark is hidden, though another spot has its size" {
  var discs = pinhole.marks(8) + [disc(40, 59, 8)]
  _ = discs.remove(each(0..4))
  expect search(Pose { pitch: 10, yaw: each(-15, 0, 15), roll: 5 }, discs) fails :not_found
}

test "a colour chart's patches don't stand in for the marks when one is hidden" {
  var corners = marks_of_area(100)
  chart = corners_of(33, 35, 67, 88, 20)
  expect choose_marks(corners + chart, sheet.printed).marks == sheet.printed
  _ = corners.remove(each(0..4))
  expect choose_marks(corners + chart, sheet.printed) fails :not_found
}

test "if the marks are all in view, nothing else is taken for them" (pose: Pose, seed: u32) {
  camera = pose.camera()
  var rng = random.new(seed)
  var found = marks_seen_by(camera, edit rng) + strays_seen_by(camera, edit rng)
  rng.shuffle(edit found)
  chosen = choose_marks(found, sheet.printed) catch _ { return }
  expect chosen.marks == camera.marks()
}

test "another four of one size are a rival if they enclose half as much" {
  corners = marks_of_area(100)
  under_half = corners_of(10, 40.1, 90, 100, 900)
  over_half = corners_of(10, 39.9, 90, 100, 900)
  expect choose_marks(corners + under_half, sheet.printed).marks == sheet.printed
  expect choose_marks(corners + over_half, sheet.printed) fails :either(_, _)
}

test "a rival's sizes have to match to within a tenth, or as well as the outermost four's" {
  (mark_area, rival_area, is_rival) =
    each((100.0, 981.0, true), (100.0, 999.0, false), (130.0, 1160.0, true), (130.0, 1180.0, false))
  var corners = marks_of_area(100), inner = corners_of(17, 17, 83, 123, 900)
  corners[0].area = mark_area
  inner[0].area = rival_area
  if is_rival {
    expect choose_marks(corners + inner, sheet.printed) fails :either(_, _)
  } else {
    expect choose_marks(corners + inner, sheet.printed).marks == sheet.printed
  }
}

test "a berry beside a mark isn't taken for it, though twenty seeds are nearer to the berry" {
  seeds = List.filled_by(20, i => target(F64(i % 5) * 0.7 + 5, F64(i / 5) * 0.7 + 3, 2))
  found = marks_of_area(20) + [target(6.6, 6.5, 23)] + seeds
  expect choose_marks(found, sheet.printed) fails :either(_, sheet.printed)
}

test "a photo that's full of dots is refused, without trying every four of them" {
  dots = List.filled_by(15_000, i => target(F64(i % 100) * 40, F64(i / 100) * 40, 400))
  expect choose_marks(dots, sheet.printed) fails :either(_, _)
}
