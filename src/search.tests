import math { pi, tau }
import random
import vectors { Vec2, vec2 }
import extra/space
import ./checks { Check }
import ./outlines { diagonals }
import ./quads { Point }
import ./testing/draws { between }
import ./testing/painter { Shot, on_table, rescaled }
import ./testing/pinhole { Camera, Pose, Spot, disc, life_size, photo_side, sheet, sheet_middle }
import ./testing/points { point, quad_of }

const marks = pinhole.marks(8)

// Berries of a mark's size, a larger seed packet and a smaller full stop.
const clutter: List<Spot> = [
  disc(33, 42, 8),
  disc(67, 38, 8),
  disc(70, 102, 8),
  disc(32, 105, 8),
  disc(50, 70, 22),
  disc(50, 132, 4.8),
]

fn search(pose: Pose, spots: [Spot]) -> Quad {
  choose_marks(targets.find(on_table(pose, spots)), sheet.printed).marks
}

test "finds the marks among other spots, to within a pixel, from any angle" (pose: Pose) {
  camera = pose.camera()
  found = search(pose, marks + clutter)
  for i, mark in camera.marks().marks { expect mark.vector_to(found.marks[i]).length() < 1 }
}

test "finds the same marks in a photo with two bytes to a sample" {
  photo = on_table(Pose { pitch: 20, yaw: -12, roll: 8 }, marks + clutter)
  expected = choose_marks(targets.find(photo), sheet.printed)
  for (brightest, maxval) in [(1023, 1023), (4095, 65535), (60_000, 65535)] {
    deep = rescaled(photo, brightest, maxval)
    expect choose_marks(targets.find(deep), sheet.printed) == expected
  }
}

test "finds nothing if a mark is hidden, though another spot has its size" {
  var discs = marks + [disc(40, 59, 8)]
  _ = discs.remove(each(0..4))
  expect search(Pose { pitch: 10, yaw: each(-15, 0, 15), roll: 5 }, discs) fails :not_found
}

fn target(x: F64, y: F64, area: F64) -> Target { Target { centre: vec2(x, y), area } }

test "a speck or a weight outside the marks isn't taken for a mark" {
  corners = marks_of_area(100)
  stray = target(2, 1, each(20.0, 40.0, 250.0, 5000.0))
  expect choose_marks([stray] + corners, sheet.printed).marks == sheet.printed
}

test "a colour chart's patches don't stand in for the marks when one is hidden" {
  var corners = marks_of_area(100)
  chart = corners_of(33, 35, 67, 88, 20)
  expect choose_marks(corners + chart, sheet.printed).marks == sheet.printed
  _ = corners.remove(each(0..4))
  expect choose_marks(corners + chart, sheet.printed) fails :not_found
}

fn corners_of(left: F64, top: F64, right: F64, bottom: F64, area: F64) -> List<Target> {
  [(left, top), (right, top), (right, bottom), (left, bottom)].map(((x, y)) => target(x, y, area))
}

fn marks_of_area(area: F64) -> List<Target> { corners_of(10, 10, 90, 130, area) }

test "another four of one size are a rival if they enclose half as much" {
  corners = marks_of_area(100)
  expect choose_marks(corners + corners_of(10, 40.1, 90, 100, 900), sheet.printed).marks
    == sheet.printed
  expect choose_marks(corners + corners_of(10, 39.9, 90, 100, 900), sheet.printed) fails :either(
    _, _,
  )
}

test "a rival's sizes have to match to within a tenth, or as well as the outermost four's" {
  (mark_area, rival_area, is_rival) =
    each((100.0, 981.0, true), (100.0, 999.0, false), (130.0, 1160.0, true), (130.0, 1180.0, false))
  var corners = marks_of_area(100), inner = corners_of(17, 17, 83, 123, 900)
  corners[0].area = mark_area
  inner[0].area = rival_area
  if is_rival {
    expect choose_marks(corners + inner, sheet.printed) fails :either(_, _)
  } else {
    expect choose_marks(corners + inner, sheet.printed).marks == sheet.printed
  }
}

test "a photo that's full of dots is refused, without trying every four of them" {
  dots = List.filled_by(15_000, i => target(F64(i % 100) * 40, F64(i / 100) * 40, 400))
  expect choose_marks(dots, sheet.printed) fails :either(_, _)
}

test "too few targets, or targets in a line, give no marks" {
  count = each(0..6)
  in_line = List.filled_by(count, i => target(F64(i) * 20, F64(i) * 10, 100))
  expect choose_marks(in_line, sheet.printed) fails :not_found
}

// A spot with this many times a mark's area on the sheet, as the camera sees it.
fn seen_by(camera: Camera, centre: Vec2<F64>, area_ratio: F64 = 1) -> Target {
  camera.target(Spot { centre, size: 8 * area_ratio.sqrt() })
}

// The four marks, each measured to within 4%.
fn marks_seen_by(camera: Camera, edit rng: random.Rng) -> List<Target> {
  marks.map(mark => seen_by(camera, mark.centre, between(edit rng, 0.96, 1.04)))
}

// Up to 16 spots, on the sheet or up to 8 mm off it. Some come in fours, as weights do.
fn strays_seen_by(camera: Camera, edit rng: random.Rng) -> List<Target> {
  var strays = List<Target>()
  for _ in 0..rng.below(5) {
    area_ratio = [1.0, between(edit rng, 0.7, 1.5), between(edit rng, 0.2, 8.2)][rng.below(3)]
    reach = vec2(57 * rng.float().sqrt(), 78 * rng.float().sqrt())
    is_four = rng.below(3) == 0
    for diagonal in diagonals {
      if is_four or rng.below(3) == 0 {
        strays.push(seen_by(camera, sheet_middle + reach.times(diagonal), area_ratio))
      }
    }
  }

  strays
}

// A spot by one of the marks, with from 0.4 to 2 times its area.
fn look_alike_seen_by(camera: Camera, edit rng: random.Rng) -> Target {
  reach = vec2(between(edit rng, 32, 48), between(edit rng, 51, 69))
  centre = sheet_middle + reach.times(diagonals[rng.below(4)])
  seen_by(camera, centre, between(edit rng, 0.4, 2))
}

// Four spots that are this many times as far from the sheet's middle as the marks are.
fn weights_seen_by(camera: Camera, spread: F64, area_ratio: F64) -> List<Target> {
  marks.map(mark => seen_by(camera, sheet_middle.mix(mark.centre, spread), area_ratio))
}

test "if the marks are all in view, nothing else is taken for them" (pose: Pose, seed: u32) {
  camera = pose.camera()
  var rng = random.new(seed)
  var found = marks_seen_by(camera, edit rng) + strays_seen_by(camera, edit rng)
  rng.shuffle(edit found)
  chosen = choose_marks(found, sheet.printed) catch _ { return }
  expect chosen.marks == camera.marks()
}

test "the marks are chosen if all the other spots are well inside them" (pose: Pose, seed: u32) {
  camera = pose.camera()
  var rng = random.new(seed)
  var found = marks_seen_by(camera, edit rng)
  for _ in 0..rng.below(40) {
    centre = vec2(between(edit rng, 30, 70), between(edit rng, 40, 100))
    found.push(seen_by(camera, centre, between(edit rng, 0.5, 2)))
  }

  expect choose_marks(found, sheet.printed).marks == camera.marks()
}

// Whether these four are each within a tenth of 8 mm across. It maps a tiny square from the photo
// back to the sheet, so it doesn't share the search's way of measuring.
fn are_eight_across(four: [Target; 4]) -> Bool {
  seen = quad_of(per_corner(i => four[i].centre)) catch _ { return false }
  to_sheet = homographies.fit(seen, sheet.printed)
  four.all(spot => {
    [at, right, below] = [vec2(0.0, 0.0), vec2(1e-5, 0.0), vec2(0.0, 1e-5)].map(step => {
      to_sheet.to_photo(spot.centre + step) else panic("it's in view")
    }) else panic("there are three")

    7.2 * 7.2 <= spot.area * (right - at).cross(below - at) * 1e10 * 4 / pi <= 8.8 * 8.8
  })
}

fn spots_at(quad: Quad, found: [Target]) -> [Target; 4] {
  per_corner(i => {
    found.first_where(spot => Point.near(spot.centre) == quad.marks[i]) else panic("it was found")
  })
}

test "given a size, no spot of another is taken or offered, even if a mark is hidden" (
  pose: Pose,
  seed: u32,
) {
  camera = pose.camera()
  var rng = random.new(seed)
  var found = marks_seen_by(camera, edit rng)
  if rng.below(2) == 0 { _ = found.remove(rng.below(4)) }
  found += strays_seen_by(camera, edit rng)
  chosen = choose_marks(found, sheet.printed, 8) catch doubt {
    if doubt is :either(one, other) {
      expect are_eight_across(spots_at(one, found)) and are_eight_across(spots_at(other, found))
    }

    return
  }

  expect are_eight_across(spots_at(chosen.marks, found))
}

// Tries every four of the spots, in every order.
fn count_fours_eight_across(found: [Target]) -> Int {
  found.sum(a => found.sum(b => found.sum(c => found.count(d => are_eight_across([a, b, c, d])))))
}

test "given a size, the marks are chosen if no other four spots on the sheet have it" (
  pose: Pose,
  seed: u32,
) {
  camera = pose.camera()
  var rng = random.new(seed)
  var found = marks_seen_by(camera, edit rng)
  for _ in 0..rng.below(7) { found.push(look_alike_seen_by(camera, edit rng)) }
  rng.shuffle(edit found)
  if count_fours_eight_across(found) == 1 {
    expect choose_marks(found, sheet.printed, 8).marks == camera.marks()
  }
}

test "given a size, a mark isn't left out with three larger spots that look like weights" {
  larger = [disc(4.55, 2.39, 11.37), disc(94.29, 10.2, 9.61), disc(11.56, 133.19, 10.26)]
  others = [disc(12.22, 133.48, 9.91), disc(9.84, 9.77, 9.69), disc(13.55, 18.26, 10.91)]
  measured = [disc(10, 10, 7.93), disc(90, 10, 8.13), disc(90, 130, 8.16), disc(10, 130, 8.01)]
  found = (larger[..] + others + measured).map(spot => life_size.target(spot))
  expect choose_marks(found, sheet.printed, 8).marks == sheet.printed
}

test "given a size, four weights of another don't hide the marks, however far out they are" (
  pose: Pose,
  seed: u32,
) {
  camera = pose.camera()
  var rng = random.new(seed)
  spread = 1.1 + rng.float()
  flattened_ratio = [between(edit rng, 0.3, 0.72), between(edit rng, 1.3, 4.4)][rng.below(2)]
  weights = weights_seen_by(camera, spread, flattened_ratio * spread * spread)

  // At a steep enough tilt they don't look like a set, and are like the marks of a larger sheet.
  _ = choose_marks(weights, sheet.printed) catch _ { return }
  found = marks_seen_by(camera, edit rng) + weights
  if count_fours_eight_across(found) == 1 {
    expect choose_marks(found, sheet.printed, 8).marks == camera.marks()
  }
}

fn disc_area(diameter: F64) -> F64 { pi * diameter * diameter / 4 }

test "each spot may be a tenth off the size, as the four would flatten it, and no more" {
  scale = each(0.5, 1.0, 20.0)
  (diameter, is_near) = each((7.199, false), (7.201, true), (8.799, true), (8.801, false))
  var corners = corners_of(10 * scale, 10 * scale, 90 * scale, 130 * scale, disc_area(8 * scale))
  corners[each(0..4)].area = disc_area(diameter * scale)
  if is_near {
    expect choose_marks(corners, sheet.printed, 8) succeeds
  } else {
    expect choose_marks(corners, sheet.printed, 8) fails :not_found
  }
}

test "given a size, four that flatten to it are still a rival" {
  found = marks_of_area(disc_area(8)) + corners_of(20, 25, 80, 115, disc_area(6))
  expect choose_marks(found, sheet.printed, 8) fails :either(_, _)
}

test "given a size, a chart that flattens to it doesn't stand in when a mark is hidden" {
  var corners = marks_of_area(disc_area(8))
  _ = corners.remove(each(0..4))
  chart = corners_of(30, 40, 70, 100, disc_area(4))
  expect choose_marks(chart, sheet.printed, 8) succeeds
  expect choose_marks(corners + chart, sheet.printed, 8) fails :not_found
}

test "given a size, marks that lie behind spots of nearly that size have to match well" {
  var corners = marks_of_area(disc_area(8))
  look_alikes = [target(3, 3, disc_area(6)), target(97, 137, disc_area(11))]
  expect choose_marks(corners + look_alikes, sheet.printed) fails :not_found
  corners[1].area = disc_area(8) * 1.09
  expect choose_marks(corners + look_alikes, sheet.printed, 8).marks == sheet.printed
  corners[1].area = disc_area(8) * 1.11
  expect choose_marks(corners + look_alikes, sheet.printed, 8) fails :not_found
}

test "given a size, finds discs in a photo from any angle" (pose: Pose) {
  found = targets.find(on_table(pose, marks + clutter))
  expect choose_marks(found, sheet.printed, 8) == choose_marks(found, sheet.printed)
  expect choose_marks(found, sheet.printed, 9.6) fails :not_found
}

fn searched(places: [Vec2<F64>], found: [Target], size: Amount? = none) -> Checks {
  Checks(places.map(place => Check { printed: point(place), seen: none }), 0.85, size, found)
}

// Gives the photo some quarter turns clockwise.
fn turn_photo(found: [Target], turns: Turns) -> List<Target> {
  found.map(spot => {
    var centre = spot.centre
    for _ in 0..turns { centre = vec2(F64(photo_side) - centre.y, centre.x) }
    Target { ..spot, centre }
  })
}

test "a check mark tells which way up a sheet is, from any angle, wherever its corners are" (
  pose: Pose,
  turns: Turns,
  is_skewed: Bool,
) {
  camera = pose.camera()
  skewed = [vec2(10.0, 10.0), vec2(90.0, 10.0), vec2(77.0, 130.0), vec2(20.0, 123.0)]
  printed = if is_skewed { quad_of(skewed) } else { sheet.printed }
  places = printed.marks.map(mark => mark.vector()) + [vec2(37, 52)]
  found = turn_photo(places.map(place => seen_by(camera, place)), turns)
  choice = choose_marks(found, printed, 8, searched([vec2(37, 52)], found, 8))
  expect choice.turns == turns and choice.is_only_way
  expect choice.marks.turned(turns) == per_corner(i => point(found[i].centre))
}

test "a sheet isn't turned to make its marks the right size, if its check marks pass as it lies" {
  printed = quad_of([vec2(10, 10), vec2(90, 10), vec2(77, 130), vec2(23, 130)])
  places = printed.marks.map(mark => mark.vector()) + [vec2(37, 52)]
  found = turn_photo(places.map(place => target(place.x, place.y, 20)), 2)
  choice = choose_marks(found, printed, 5, searched([vec2(37, 52)], found))
  expect choice.turns == 2

  stray = homographies.fit(printed, choice.marks).to_photo(vec2(37, 52)) else panic("it's in view")
  more = found + [Target { centre: stray, area: 20 }]
  expect choose_marks(more, printed, 5, searched([vec2(37, 52)], more)) fails :not_found
}

// Maps a check mark back to the sheet by a fit of its own, and tries every spot for it.
fn passes_by(four: [Target; 4], turns: Turns, place: Vec2<F64>, found: [Target]) -> Bool {
  seen = quad_of(per_corner(i => four[i].centre)) catch _ { return false }
  to_sheet = homographies.fit(seen, sheet.printed, (4 - turns) % 4)
  found.any(spot => {
    not four.has(spot)
      and to_sheet.to_photo(spot.centre) is some(at)
      and (at - place).length() < 0.8505
  })
}

// Tries every four of the spots, every way round.
fn count_fours_that_pass(place: Vec2<F64>, found: [Target]) -> Int {
  found.sum(a => found.sum(b => found.sum(c => found.count(d => {
    [0, 1, 2, 3].any(turns => passes_by([a, b, c, d], turns, place, found))
  }))))
}

// It's off the diagonals too. On one, it wouldn't move when a corner slides along the other.
const off_centre = vec2(23.0, 59.0)

test "no four are taken or offered unless a check mark passes by them, even if a mark is hidden" (
  pose: Pose,
  turns: Turns,
  seed: u32,
) {
  camera = pose.camera()
  var rng = random.new(seed)
  var spots = marks_seen_by(camera, edit rng) + [seen_by(camera, off_centre)]
  if rng.below(2) == 0 { _ = spots.remove(rng.below(5)) }
  found = turn_photo(spots + strays_seen_by(camera, edit rng), turns)
  choice = choose_marks(found, sheet.printed, none, searched([off_centre], found)) catch doubt {
    if doubt is :either(one, other) {
      for quad in [one, other] {
        expect [0, 1, 2, 3].any(way => passes_by(spots_at(quad, found), way, off_centre, found))
      }
    }

    return
  }

  ways =
    [0, 1, 2, 3].filter(way => passes_by(spots_at(choice.marks, found), way, off_centre, found))
  expect ways[0] == choice.turns and choice.is_only_way == (ways.size == 1)
  expect choice.turns == 0 or ways.size == 1
}

// Expects the first four spots to be chosen, if a check mark passes by no other four.
fn expect_found_among(camera: Camera, turns: Turns, spots: List<Target>, size: Amount?) {
  found = turn_photo(spots + [seen_by(camera, off_centre)], turns)
  four = per_corner(i => found[(i + 4 - turns) % 4])
  if count_fours_that_pass(off_centre, found) > 1 { return }
  if [0, 1, 2, 3].count(way => passes_by(four, way, off_centre, found)) > 1 { return }
  choice = choose_marks(found, sheet.printed, size, searched([off_centre], found, size))
  expect choice.turns == turns and spots_at(choice.marks, found) == four
}

test "the marks are chosen among look-alikes if a check mark passes by no other four" (
  pose: Pose,
  turns: Turns,
  seed: u32,
) {
  camera = pose.camera()
  var rng = random.new(seed)
  var spots = marks_seen_by(camera, edit rng)
  for _ in 0..rng.below(6) { spots.push(look_alike_seen_by(camera, edit rng)) }
  expect_found_among(camera, turns, spots, if rng.below(2) == 0 { 8 } else { none })
}

test "four weights that a check mark fails by don't hide the marks, however far out they are" (
  pose: Pose,
  turns: Turns,
  seed: u32,
) {
  camera = pose.camera()
  var rng = random.new(seed)
  spread = 1.1 + rng.float()
  area_ratio = [1.0, spread * spread, between(edit rng, 0.3, 6.3)][rng.below(3)]
  weights = weights_seen_by(camera, spread, area_ratio)

  // At a steep enough tilt they don't look like a set, and are like the marks of a larger sheet.
  _ = choose_marks(weights, sheet.printed) catch _ { return }
  size: Amount? = if rng.below(2) == 0 { 8 } else { none }
  expect_found_among(camera, turns, marks_seen_by(camera, edit rng) + weights, size)
}

fn choose_by_check(found: [Target]) -> Quad {
  choose_marks(found, sheet.printed, none, searched([off_centre], found)).marks
}

test "marks that lie behind several strays have to match well, and behind one needn't" {
  var found = marks_of_area(20) + [target(23, 59, 20), target(5, 5, 20)]
  found[1].area = 29
  expect choose_by_check(found) == sheet.printed
  found += [target(97, 5, 10), target(97, 137, 20), target(3, 6.5, 39), target(93, 139, 39)]
  expect choose_by_check(found) fails :not_found
  found[1].area = 21.9
  expect choose_by_check(found) == sheet.printed
}

test "a chart that a check mark passes by doesn't stand in when a mark is hidden" {
  var corners = marks_of_area(20)
  _ = corners.remove(each(0..4))
  chart = corners_of(30, 40, 70, 100, 20) + [target(36.5, 64.5, 20)]
  expect choose_by_check(chart) succeeds
  expect choose_by_check(corners + chart) fails :not_found
}

// A sheet in an ordinary photo, with the options that truly describe it. Its marks are 2 mm across.
data Layout { camera: Camera, places: [Vec2<F64>; 4], size: Amount?, check_places: List<Vec2<F64>> }

// The place that's these shares of the way across and down, between four others.
fn inside(places: [Vec2<F64>; 4], across: F64, down: F64) -> Vec2<F64> {
  places[0].mix(places[1], across).mix(places[3].mix(places[2], across), down)
}

// The marks are tall, square or skewed, and `--marks` accepts them as they're seen.
fn Layout.random(edit rng: random.Rng) -> Layout {
  (half_width, skew) = [(40.0, 0.0), (70.0, 0.0), (50.0, 25.0)][rng.below(3)]
  places = per_corner(i => {
    inset = vec2(rng.float(), rng.float()) * skew
    sheet_middle + (vec2(half_width, 70) - inset).times(diagonals[i])
  })

  size: Amount? = if rng.below(2) == 0 { 2 } else { none }
  check_places = [inside(places, 0.11, 0.37), inside(places, 0.93, 0.68)].first_items(rng.below(3))
  loop {
    camera = Camera { ..Camera.random(edit rng), scale: 20 }
    layout = Layout { camera, places, size, check_places }
    _ = layout.seen() catch _ { continue }
    return layout
  }
}

fn Layout.seen(self) -> Quad { quad_of(per_corner(i => @camera.see(@places[i]))) }

// Returns the four that the search uses, or the two sets that it lists, given these other spots.
// Each spot is measured to within 4% of its area.
fn Layout.offers(self, others: [Spot], edit rng: random.Rng) -> List<Quad> {
  printed = @check_places + @places
  var found = (printed.map(centre => Spot { centre, size: 2 }) + others).map(spot => {
    truth = @camera.target(spot)
    Target { ..truth, area: truth.area * between(edit rng, 0.96, 1.04) }
  })

  rng.shuffle(edit found)
  given = @check_places.map(place => Check { printed: point(place), seen: none })
  checks = Checks(given, 0.5, @size, found)
  choice = choose_marks(found, quad_of(@places), @size, checks) catch doubt {
    return if doubt is :either(one, other) { [one, other] } else { [] }
  }

  expect choice.turns == 0 or choice.marks != @seen()
  [choice.marks]
}

// Spots of any size, which are spread between the marks or bunched by one of them.
fn Layout.berries(self, count: Int, edit rng: random.Rng) -> List<Spot> {
  reach = between(edit rng, 0.15, 1)
  first = rng.below(4)
  from_corner = per_corner(i => @places[(first + i) % 4])
  List.filled_by(count, _ => {
    centre = inside(from_corner, reach * rng.float(), reach * rng.float())
    Spot { centre, size: [2, between(edit rng, 1.5, 2.5), between(edit rng, 0.5, 8)][rng.below(3)] }
  })
}

test "in an ordinary photo, the marks are used if nothing else is there" (seed: u32) {
  var rng = random.new(seed)
  layout = Layout.random(edit rng)
  expect layout.offers([], edit rng) == [layout.seen()]
}

test "in an ordinary photo, the marks are used or listed if all else is inside them" (seed: u32) {
  var rng = random.new(seed)
  layout = Layout.random(edit rng)
  berries = layout.berries([1, 6, 30, 200][rng.below(4)], edit rng)
  expect layout.offers(berries, edit rng).has(layout.seen())
}

test "given a size, the marks are used or listed though a spot of another is just outside one" (
  seed: u32,
) {
  var rng = random.new(seed)
  layout = Layout { ..Layout.random(edit rng), size: 2 }
  corner = rng.below(4)
  centre = layout.places[corner] + diagonals[corner] * between(edit rng, 3, 6)
  stray = Spot { centre, size: [1.2, 3.2][rng.below(2)] }
  berries = layout.berries(60, edit rng).map(berry => Spot { ..berry, size: 1.5 })
  expect layout.offers(berries + [stray], edit rng).has(layout.seen())
}

// Expects the search to use the marks, or else to stop.
fn Layout.expect_no_impostor(self, others: [Spot], edit rng: random.Rng) {
  offers = @offers(others, edit rng)
  expect offers.size != 1 or offers == [@seen()]
}

fn beside(place: Vec2<F64>, distance: F64, edit rng: random.Rng) -> Vec2<F64> {
  place + space.direction(tau * rng.float()) * distance
}

test "in an ordinary photo, look-alikes are never used, whatever seeds are near them" (seed: u32) {
  var rng = random.new(seed)
  layout = Layout.random(edit rng)
  var others = List<Spot>()
  for place in layout.places {
    if rng.below(3) == 0 { continue }
    centre = beside(place, between(edit rng, 3, 8), edit rng)
    others.push(Spot { centre, size: between(edit rng, 1.8, 2.3) })
    for _ in 0..[0, 25][rng.below(2)] {
      others.push(Spot { centre: beside(centre, 2, edit rng), size: between(edit rng, 0.2, 1) })
    }
  }

  layout.expect_no_impostor(others, edit rng)
}

fn expect_no_berry_behind_stray(seed: u32) {
  var rng = random.new(seed)
  layout = Layout.random(edit rng)
  corner = rng.below(4)
  inward = sheet_middle - layout.places[corner]
  centre = layout.places[corner] + inward * between(edit rng, 0.1, 0.25)
  var others: List<Spot> = [
    Spot { centre: layout.places[corner] - inward * 0.1, size: between(edit rng, 1.2, 2) },
    Spot { centre, size: between(edit rng, 1.3, 2) },
  ]

  size = between(edit rng, 0.6, 1.4)
  for _ in 0..25 {
    others.push(Spot { centre: beside(centre + inward * 0.04, 2, edit rng), size })
  }

  layout.expect_no_impostor(others, edit rng)
}

test "a berry in a bunch is never used for a mark that a stray outside it hides" (seed: u32) {
  expect_no_berry_behind_stray(seed)
}

test "a berry in a bunch isn't used for a mark behind a stray, even if it passes for that mark" {
  expect_no_berry_behind_stray(each(37, 192, 896, 1210))
}

test "a look-alike beside a mark is never used, in a photo that's soft or shaded" (seed: u32) {
  var rng = random.new(seed)
  centre = beside(pinhole.corners[rng.below(4)], between(edit rng, 13, 16), edit rng)
  spots = [Spot { centre, size: between(edit rng, 7.5, 9) }] + pinhole.marks(8)
  shot = Shot.random(edit rng, Camera.random(edit rng), spots, 8)
  choice = choose_marks(targets.find(shot.photo(spots)), sheet.printed) catch _ { return }

  expect choice.marks.marks.all(mark => {
    pinhole.corners.any(corner => (shot.camera.see(corner) - mark.vector()).length() < 1)
  })
}

test "a stray beside an edge doesn't hide the marks, though it would enclose more" {
  found = marks_of_area(20) + [target(-20, 49, 20)]
  expect choose_marks(found, sheet.printed).marks == sheet.printed
}

test "from close by, a speck and a weight outside the marks don't hide them" {
  camera = Camera { tilt: 40, direction: each(0.0, 35.0), scale: 20 }
  spots = pinhole.marks(2) + [disc(95, 135, 1.4), disc(0, 0, 3)]
  expect choose_marks(spots.map(spot => camera.target(spot)), sheet.printed).marks == camera.marks()
}

test "a berry beside a mark isn't taken for it, though twenty seeds are nearer to the berry" {
  seeds = List.filled_by(20, i => target(F64(i % 5) * 0.7 + 5, F64(i / 5) * 0.7 + 3, 2))
  found = marks_of_area(20) + [target(6.6, 6.5, 23)] + seeds
  expect choose_marks(found, sheet.printed) fails :either(_, sheet.printed)
}
