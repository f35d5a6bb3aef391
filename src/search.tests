import math { tau }
import random
import vectors { Vec2, vec2 }
import extra/space
import ./checks { Check, Checks }
import ./outlines { diagonals }
import ./quads { Quad, per_corner }
import ./search_tests/spot_sets {
  cluttered, corners_of, marks_of_area, marks_seen_by, seen_by, strays_seen_by, target,
}
import ./sheets { Amount }
import ./targets { Target }
import ./testing/draws { between }
import ./testing/painter { Shot, on_table, rescaled }
import ./testing/pinhole { Camera, Pose, Spot, disc, sheet, sheet_middle }
import ./testing/points { point, quad_of }

fn search(pose: Pose, spots: [Spot]) -> Quad {
  choose_marks(targets.find(on_table(pose, spots)), sheet.printed).marks
}

test "finds the marks among other spots, to within a pixel, from any angle" (pose: Pose) {
  camera = pose.camera()
  found = search(pose, cluttered)
  for i, mark in camera.marks().marks { expect mark.vector_to(found.marks[i]).length() < 1 }
}

test "finds the same marks in a photo with two bytes to a sample" {
  photo = on_table(Pose { pitch: 20, yaw: -12, roll: 8 }, cluttered)
  expected = choose_marks(targets.find(photo), sheet.printed)
  for (brightest, maxval) in [(1023, 1023), (4095, 65535), (60_000, 65535)] {
    deep = rescaled(photo, brightest, maxval)
    expect choose_marks(targets.find(deep), sheet.printed) == expected
  }
}

test "finds nothing if a mark is hidden, though another spot has its size" {
  var discs = pinhole.marks(8) + [disc(40, 59, 8)]
  _ = discs.remove(each(0..4))
  expect search(Pose { pitch: 10, yaw: each(-15, 0, 15), roll: 5 }, discs) fails :not_found
}

test "a speck or a weight outside the marks isn't taken for a mark" {
  corners = marks_of_area(100)
  stray = target(2, 1, each(20.0, 40.0, 250.0, 5000.0))
  expect choose_marks([stray] + corners, sheet.printed).marks == sheet.printed
}

test "a colour chart's patches don't stand in for the marks when one is hidden" {
  var corners = marks_of_area(100)
  chart = corners_of(33, 35, 67, 88, 20)
  expect choose_marks(corners + chart, sheet.printed).marks == sheet.printed
  _ = corners.remove(each(0..4))
  expect choose_marks(corners + chart, sheet.printed) fails :not_found
}

test "another four of one size are a rival if they enclose half as much" {
  corners = marks_of_area(100)
  under_half = corners_of(10, 40.1, 90, 100, 900)
  over_half = corners_of(10, 39.9, 90, 100, 900)
  expect choose_marks(corners + under_half, sheet.printed).marks == sheet.printed
  expect choose_marks(corners + over_half, sheet.printed) fails :either(_, _)
}

test "a rival's sizes have to match to within a tenth, or as well as the outermost four's" {
  (mark_area, rival_area, is_rival) =
    each((100.0, 981.0, true), (100.0, 999.0, false), (130.0, 1160.0, true), (130.0, 1180.0, false))
  var corners = marks_of_area(100), inner = corners_of(17, 17, 83, 123, 900)
  corners[0].area = mark_area
  inner[0].area = rival_area
  if is_rival {
    expect choose_marks(corners + inner, sheet.printed) fails :either(_, _)
  } else {
    expect choose_marks(corners + inner, sheet.printed).marks == sheet.printed
  }
}

test "a photo that's full of dots is refused, without trying every four of them" {
  dots = List.filled_by(15_000, i => target(F64(i % 100) * 40, F64(i / 100) * 40, 400))
  expect choose_marks(dots, sheet.printed) fails :either(_, _)
}

test "too few targets, or targets in a line, give no marks" {
  count = each(0..6)
  in_line = List.filled_by(count, i => target(F64(i) * 20, F64(i) * 10, 100))
  expect choose_marks(in_line, sheet.printed) fails :not_found
}

test "if the marks are all in view, nothing else is taken for them" (pose: Pose, seed: u32) {
  camera = pose.camera()
  var rng = random.new(seed)
  var found = marks_seen_by(camera, edit rng) + strays_seen_by(camera, edit rng)
  rng.shuffle(edit found)
  chosen = choose_marks(found, sheet.printed) catch _ { return }
  expect chosen.marks == camera.marks()
}

test "the marks are chosen if all the other spots are well inside them" (pose: Pose, seed: u32) {
  camera = pose.camera()
  var rng = random.new(seed)
  var found = marks_seen_by(camera, edit rng)
  for _ in 0..rng.below(40) {
    centre = vec2(between(edit rng, 30, 70), between(edit rng, 40, 100))
    found.push(seen_by(camera, centre, between(edit rng, 0.5, 2)))
  }

  expect choose_marks(found, sheet.printed).marks == camera.marks()
}

// A sheet in an ordinary photo, with the options that truly describe it. Its marks are 2 mm across.
data Layout { camera: Camera, places: [Vec2<F64>; 4], size: Amount?, check_places: List<Vec2<F64>> }

// The place that's these shares of the way across and down, between four others.
fn inside(places: [Vec2<F64>; 4], across: F64, down: F64) -> Vec2<F64> {
  places[0].mix(places[1], across).mix(places[3].mix(places[2], across), down)
}

// The marks are tall, square or skewed, and `--marks` accepts them as they're seen.
fn Layout.random(edit rng: random.Rng) -> Layout {
  (half_width, skew) = [(40.0, 0.0), (70.0, 0.0), (50.0, 25.0)][rng.below(3)]
  places = per_corner(i => {
    inset = vec2(rng.float(), rng.float()) * skew
    sheet_middle + (vec2(half_width, 70) - inset).times(diagonals[i])
  })

  size: Amount? = if rng.below(2) == 0 { 2 } else { none }
  check_places = [inside(places, 0.11, 0.37), inside(places, 0.93, 0.68)].first_items(rng.below(3))
  loop {
    camera = Camera { ..Camera.random(edit rng), scale: 20 }
    layout = Layout { camera, places, size, check_places }
    _ = layout.seen() catch _ { continue }
    return layout
  }
}

fn Layout.seen(self) -> Quad { quad_of(per_corner(i => @camera.see(@places[i]))) }

// Returns the four that the search uses, or the two sets that it lists, given these other spots.
// Each spot is measured to within 4% of its area.
fn Layout.offers(self, others: [Spot], edit rng: random.Rng) -> List<Quad> {
  printed = @check_places + @places
  var found = (printed.map(centre => Spot { centre, size: 2 }) + others).map(spot => {
    truth = @camera.target(spot)
    Target { ..truth, area: truth.area * between(edit rng, 0.96, 1.04) }
  })

  rng.shuffle(edit found)
  given = @check_places.map(place => Check { printed: point(place), seen: none })
  checks = Checks(given, 0.5, @size, found)
  choice = choose_marks(found, quad_of(@places), @size, checks) catch doubt {
    return if doubt is :either(one, other) { [one, other] } else { [] }
  }

  expect choice.turns == 0 or choice.marks != @seen()
  [choice.marks]
}

// Spots of any size, which are spread between the marks or bunched by one of them.
fn Layout.berries(self, count: Int, edit rng: random.Rng) -> List<Spot> {
  reach = between(edit rng, 0.15, 1)
  first = rng.below(4)
  from_corner = per_corner(i => @places[(first + i) % 4])
  List.filled_by(count, _ => {
    centre = inside(from_corner, reach * rng.float(), reach * rng.float())
    Spot { centre, size: [2, between(edit rng, 1.5, 2.5), between(edit rng, 0.5, 8)][rng.below(3)] }
  })
}

test "in an ordinary photo, the marks are used if nothing else is there" (seed: u32) {
  var rng = random.new(seed)
  layout = Layout.random(edit rng)
  expect layout.offers([], edit rng) == [layout.seen()]
}

test "in an ordinary photo, the marks are used or listed if all else is inside them" (seed: u32) {
  var rng = random.new(seed)
  layout = Layout.random(edit rng)
  berries = layout.berries([1, 6, 30, 200][rng.below(4)], edit rng)
  expect layout.offers(berries, edit rng).has(layout.seen())
}

test "given a size, the marks are used or listed though a spot of another is just outside one" (
  seed: u32,
) {
  var rng = random.new(seed)
  layout = Layout { ..Layout.random(edit rng), size: 2 }
  corner = rng.below(4)
  centre = layout.places[corner] + diagonals[corner] * between(edit rng, 3, 6)
  stray = Spot { centre, size: [1.2, 3.2][rng.below(2)] }
  berries = layout.berries(60, edit rng).map(berry => Spot { ..berry, size: 1.5 })
  expect layout.offers(berries + [stray], edit rng).has(layout.seen())
}

// Expects the search to use the marks, or else to stop.
fn Layout.expect_no_impostor(self, others: [Spot], edit rng: random.Rng) {
  offers = @offers(others, edit rng)
  expect offers.size != 1 or offers == [@seen()]
}

fn beside(place: Vec2<F64>, distance: F64, edit rng: random.Rng) -> Vec2<F64> {
  place + space.direction(tau * rng.float()) * distance
}

test "in an ordinary photo, look-alikes are never used, whatever seeds are near them" (seed: u32) {
  var rng = random.new(seed)
  layout = Layout.random(edit rng)
  var others = List<Spot>()
  for place in layout.places {
    if rng.below(3) == 0 { continue }
    centre = beside(place, between(edit rng, 3, 8), edit rng)
    others.push(Spot { centre, size: between(edit rng, 1.8, 2.3) })
    for _ in 0..[0, 25][rng.below(2)] {
      others.push(Spot { centre: beside(centre, 2, edit rng), size: between(edit rng, 0.2, 1) })
    }
  }

  layout.expect_no_impostor(others, edit rng)
}

fn expect_no_berry_behind_stray(seed: u32) {
  var rng = random.new(seed)
  layout = Layout.random(edit rng)
  corner = rng.below(4)
  inward = sheet_middle - layout.places[corner]
  centre = layout.places[corner] + inward * between(edit rng, 0.1, 0.25)
  var others: List<Spot> = [
    Spot { centre: layout.places[corner] - inward * 0.1, size: between(edit rng, 1.2, 2) },
    Spot { centre, size: between(edit rng, 1.3, 2) },
  ]

  size = between(edit rng, 0.6, 1.4)
  for _ in 0..25 {
    others.push(Spot { centre: beside(centre + inward * 0.04, 2, edit rng), size })
  }

  layout.expect_no_impostor(others, edit rng)
}

test "a berry in a bunch is never used for a mark that a stray outside it hides" (seed: u32) {
  expect_no_berry_behind_stray(seed)
}

test "a berry in a bunch isn't used for a mark behind a stray, even if it passes for that mark" {
  expect_no_berry_behind_stray(each(37, 192, 896, 1210))
}

test "a look-alike beside a mark is never used, in a photo that's soft or shaded" (seed: u32) {
  var rng = random.new(seed)
  centre = beside(pinhole.corners[rng.below(4)], between(edit rng, 13, 16), edit rng)
  spots = [Spot { centre, size: between(edit rng, 7.5, 9) }] + pinhole.marks(8)
  shot = Shot.random(edit rng, Camera.random(edit rng), spots, 8)
  choice = choose_marks(targets.find(shot.photo(spots)), sheet.printed) catch _ { return }

  expect choice.marks.marks.all(mark => {
    pinhole.corners.any(corner => (shot.camera.see(corner) - mark.vector()).length() < 1)
  })
}

test "a stray beside an edge doesn't hide the marks, though it would enclose more" {
  found = marks_of_area(20) + [target(-20, 49, 20)]
  expect choose_marks(found, sheet.printed).marks == sheet.printed
}

test "from close by, a speck and a weight outside the marks don't hide them" {
  camera = Camera { tilt: 40, direction: each(0.0, 35.0), scale: 20 }
  spots = pinhole.marks(2) + [disc(95, 135, 1.4), disc(0, 0, 3)]
  expect choose_marks(spots.map(spot => camera.target(spot)), sheet.printed).marks == camera.marks()
}

test "a berry beside a mark isn't taken for it, though twenty seeds are nearer to the berry" {
  seeds = List.filled_by(20, i => target(F64(i % 5) * 0.7 + 5, F64(i / 5) * 0.7 + 3, 2))
  found = marks_of_area(20) + [target(6.6, 6.5, 23)] + seeds
  expect choose_marks(found, sheet.printed) fails :either(_, sheet.printed)
}
