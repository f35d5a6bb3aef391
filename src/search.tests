import math { pi, tau }
import random
import vectors { Vec2, vec2 }
import extra/space
import ./cameras { Camera, sheet }
import ./checks { Check }
import ./outlines { diagonals }
import ./quads { Point }
import ./testing/draws { between }
import ./testing/painter { Shot, rescaled }
import ./testing/pinhole { Spot, View, disc }
import ./testing/points { point, quad_of }

const marks: List<(Vec2<F64>, F64)> = sheet.printed.marks.map(mark => (mark.vector(), 2.5))

// Berries of a mark's size, a larger seed packet and a smaller full stop.
const clutter: List<(Vec2<F64>, F64)> = [
  (vec2(20, 24), 2.5),
  (vec2(40, 22), 2.5),
  (vec2(42, 58), 2.5),
  (vec2(19, 60), 2.5),
  (vec2(30, 40), 7),
  (vec2(30, 75), 1.5),
]

fn search(camera: Camera, discs: [(Vec2<F64>, F64)]) -> Quad {
  choose_marks(targets.find(camera.shoot(discs)), sheet.printed).marks
}

test "finds the marks among other spots, to within a pixel, from any angle" (camera: Camera) {
  found = search(camera, marks + clutter)
  for i, mark in camera.marks().marks { expect mark.vector_to(found.marks[i]).length() < 1 }
}

test "finds the same marks in a photo with two bytes to a sample" {
  photo = Camera { pitch: 20, yaw: -12, roll: 8 }.shoot(marks + clutter)
  expected = choose_marks(targets.find(photo), sheet.printed)
  for (brightest, maxval) in [(1023, 1023), (4095, 65535), (60_000, 65535)] {
    deep = rescaled(photo, brightest, maxval)
    expect choose_marks(targets.find(deep), sheet.printed) == expected
  }
}

test "finds nothing if a mark is hidden, though another spot has its size" {
  var discs = marks + [(vec2(24, 34), 2.5)]
  _ = discs.remove(each(0..4))
  expect search(Camera { pitch: 10, yaw: each(-15, 0, 15), roll: 5 }, discs) fails :not_found
}

fn target(x: F64, y: F64, area: F64) -> Target { Target { centre: vec2(x, y), area } }

test "a speck or a weight outside the marks isn't taken for one" {
  corners = sheet.printed.marks.map(mark => target(F64(mark.x), F64(mark.y), 100))
  stray = target(1, 1, each(20.0, 40.0, 250.0, 5000.0))
  expect choose_marks([stray] + corners, sheet.printed).marks == sheet.printed
}

test "a colour chart's patches don't stand in for the marks when one is hidden" {
  var corners = sheet.printed.marks.map(mark => target(F64(mark.x), F64(mark.y), 100))
  chart = [target(20, 20, 20), target(40, 20, 20), target(40, 50, 20), target(20, 50, 20)]
  expect choose_marks(corners + chart, sheet.printed).marks == sheet.printed
  _ = corners.remove(each(0..4))
  expect choose_marks(corners + chart, sheet.printed) fails :not_found
}

fn corners_of(left: F64, top: F64, right: F64, bottom: F64, area: F64) -> List<Target> {
  [(left, top), (right, top), (right, bottom), (left, bottom)].map(((x, y)) => target(x, y, area))
}

test "another four of one size are a rival if they enclose half as much" {
  corners = corners_of(6, 6, 54, 74, 100)
  expect choose_marks(corners + corners_of(6, 23.1, 54, 57, 900), sheet.printed).marks
    == sheet.printed
  expect choose_marks(corners + corners_of(6, 22.9, 54, 57, 900), sheet.printed) fails :either(_, _)
}

test "a rival's sizes have to match to within a tenth, or as well as the outermost four's" {
  (mark_area, rival_area, is_rival) =
    each((100.0, 981.0, true), (100.0, 999.0, false), (130.0, 1160.0, true), (130.0, 1180.0, false))
  var corners = corners_of(6, 6, 54, 74, 100), inner = corners_of(10, 10, 50, 70, 900)
  corners[0].area = mark_area
  inner[0].area = rival_area
  if is_rival {
    expect choose_marks(corners + inner, sheet.printed) fails :either(_, _)
  } else {
    expect choose_marks(corners + inner, sheet.printed).marks == sheet.printed
  }
}

test "a photo that's full of dots is refused, without trying every four of them" {
  dots = List.filled_by(15_000, i => target(F64(i % 100) * 40, F64(i / 100) * 40, 400))
  expect choose_marks(dots, sheet.printed) fails :either(_, _)
}

test "too few targets, or targets in a line, give no marks" {
  count = each(0..6)
  in_line = List.filled_by(count, i => target(F64(i) * 20, F64(i) * 10, 100))
  expect choose_marks(in_line, sheet.printed) fails :not_found
}

// A spot with this area on the sheet, as the camera sees it.
fn seen_by(camera: Camera, spot: Vec2<F64>, area: F64) -> Target {
  centre = camera.see(spot)
  across = camera.see(spot + vec2(1e-4, 0)) - centre
  down = camera.see(spot + vec2(0, 1e-4)) - centre
  Target { centre, area: area * across.cross(down) * 1e8 }
}

// The four marks, each measured to within 4%.
fn marks_seen_by(camera: Camera, edit rng: random.Rng) -> List<Target> {
  marks.map(mark => seen_by(camera, mark.0, 20 * (0.96 + 0.08 * rng.float())))
}

// Up to 16 spots, on the sheet or up to 4 mm off it. Some come in fours, as weights do.
fn strays_seen_by(camera: Camera, edit rng: random.Rng) -> List<Target> {
  var strays = List<Target>()
  for _ in 0..rng.below(5) {
    area = 20 * [1.0, 0.7 + 0.8 * rng.float(), 0.2 + 8 * rng.float()][rng.below(3)]
    reach = vec2(34 * rng.float().sqrt(), 44 * rng.float().sqrt())
    is_four = rng.below(3) == 0
    for diagonal in diagonals {
      if is_four or rng.below(3) == 0 {
        strays.push(seen_by(camera, vec2(30.0, 40.0) + reach.times(diagonal), area))
      }
    }
  }

  strays
}

test "if the marks are all in view, nothing else is taken for them" (camera: Camera, seed: u32) {
  var rng = random.new(seed)
  var found = marks_seen_by(camera, edit rng) + strays_seen_by(camera, edit rng)
  rng.shuffle(edit found)
  chosen = choose_marks(found, sheet.printed) catch _ { return }
  expect chosen.marks == camera.marks()
}

test "the marks are chosen if all the other spots are well inside them" (
  camera: Camera,
  seed: u32,
) {
  var rng = random.new(seed)
  var found = marks_seen_by(camera, edit rng)
  for _ in 0..rng.below(40) {
    spot = vec2(18 + 24 * rng.float(), 23 + 34 * rng.float())
    found.push(seen_by(camera, spot, 10 + 30 * rng.float()))
  }

  expect choose_marks(found, sheet.printed).marks == camera.marks()
}

// Whether these four are each within a tenth of 5 mm across. It maps a tiny square from the photo
// back to the sheet, so it doesn't share the search's way of measuring.
fn are_five_across(four: [Target; 4]) -> Bool {
  seen = quad_of(per_corner(i => four[i].centre)) catch _ { return false }
  to_sheet = homographies.fit(seen, sheet.printed)
  four.all(spot => {
    [at, right, below] = [vec2(0.0, 0.0), vec2(1e-5, 0.0), vec2(0.0, 1e-5)].map(step => {
      to_sheet.to_photo(spot.centre + step) else panic("it's in view")
    }) else panic("there are three")

    4.5 * 4.5 <= spot.area * (right - at).cross(below - at) * 1e10 * 4 / pi <= 5.5 * 5.5
  })
}

fn spots_at(quad: Quad, found: [Target]) -> [Target; 4] {
  per_corner(i => {
    found.first_where(spot => Point.near(spot.centre) == quad.marks[i]) else panic("it was found")
  })
}

test "given a size, no spot of another is taken or offered, even if a mark is hidden" (
  camera: Camera,
  seed: u32,
) {
  var rng = random.new(seed)
  var found = marks_seen_by(camera, edit rng)
  if rng.below(2) == 0 { _ = found.remove(rng.below(4)) }
  found += strays_seen_by(camera, edit rng)
  chosen = choose_marks(found, sheet.printed, 5) catch doubt {
    if doubt is :either(one, other) {
      expect are_five_across(spots_at(one, found)) and are_five_across(spots_at(other, found))
    }

    return
  }

  expect are_five_across(spots_at(chosen.marks, found))
}

// Tries every four of the spots, in every order.
fn count_fours_five_across(found: [Target]) -> Int {
  found.sum(a => found.sum(b => found.sum(c => found.count(d => are_five_across([a, b, c, d])))))
}

fn check_among_look_alikes(camera: Camera, seed: u32) {
  var rng = random.new(seed)
  var found = marks_seen_by(camera, edit rng)
  for _ in 0..rng.below(7) {
    reach = vec2(19 + 10 * rng.float(), 29 + 10 * rng.float())
    spot = vec2(30.0, 40.0) + reach.times(diagonals[rng.below(4)])
    found.push(seen_by(camera, spot, 8 + 32 * rng.float()))
  }

  rng.shuffle(edit found)
  if count_fours_five_across(found) == 1 {
    expect choose_marks(found, sheet.printed, 5).marks == camera.marks()
  }
}

test "given a size, the marks are chosen if no other four spots on the sheet have it" (
  camera: Camera,
  seed: u32,
) {
  check_among_look_alikes(camera, seed)
}

test "that holds when a mark and three larger spots look like a set of weights" {
  check_among_look_alikes(Camera { pitch: 0, yaw: 0, roll: 0 }, 2131453357)
}

test "given a size, four weights of another don't hide the marks, however far out they are" (
  camera: Camera,
  seed: u32,
) {
  var rng = random.new(seed)
  spread = 1.1 + rng.float()
  flattened_area = [6 + 8 * rng.float(), 26 + 60 * rng.float()][rng.below(2)]
  weights = diagonals.map(diagonal => {
    spot = vec2(30.0, 40.0) + vec2(24.0, 34.0).times(diagonal) * spread
    seen_by(camera, spot, flattened_area * spread * spread)
  })

  // At a steep enough tilt they don't look like a set, and are like the marks of a larger sheet.
  _ = choose_marks(weights, sheet.printed) catch _ { return }
  found = marks_seen_by(camera, edit rng) + weights
  if count_fours_five_across(found) == 1 {
    expect choose_marks(found, sheet.printed, 5).marks == camera.marks()
  }
}

fn disc_area(diameter: F64) -> F64 { pi * diameter * diameter / 4 }

test "each spot may be a tenth off the size, as the four would flatten it, and no more" {
  scale = each(0.5, 1.0, 20.0)
  (diameter, is_near) = each((7.199, false), (7.201, true), (8.799, true), (8.801, false))
  var corners = corners_of(6 * scale, 6 * scale, 54 * scale, 74 * scale, disc_area(8 * scale))
  corners[each(0..4)].area = disc_area(diameter * scale)
  if is_near {
    expect choose_marks(corners, sheet.printed, 8) succeeds
  } else {
    expect choose_marks(corners, sheet.printed, 8) fails :not_found
  }
}

test "given a size, four that flatten to it are still a rival" {
  found = corners_of(6, 6, 54, 74, disc_area(8)) + corners_of(12, 14.5, 48, 65.5, disc_area(6))
  expect choose_marks(found, sheet.printed, 8) fails :either(_, _)
}

test "given a size, a chart that flattens to it doesn't stand in when a mark is hidden" {
  var corners = corners_of(6, 6, 54, 74, disc_area(8))
  _ = corners.remove(each(0..4))
  chart = corners_of(18, 23, 42, 57, disc_area(4))
  expect choose_marks(chart, sheet.printed, 8) succeeds
  expect choose_marks(corners + chart, sheet.printed, 8) fails :not_found
}

test "given a size, marks that lie behind look-alikes have to match well" {
  var corners = corners_of(6, 6, 54, 74, disc_area(8))
  look_alikes = [target(2, 2, disc_area(6)), target(58, 78, disc_area(11))]
  expect choose_marks(corners + look_alikes, sheet.printed) fails :not_found
  corners[1].area = disc_area(8) * 1.09
  expect choose_marks(corners + look_alikes, sheet.printed, 8).marks == sheet.printed
  corners[1].area = disc_area(8) * 1.11
  expect choose_marks(corners + look_alikes, sheet.printed, 8) fails :not_found
}

test "given a size, finds discs in a photo from any angle" (camera: Camera) {
  found = targets.find(camera.shoot(marks + clutter))
  expect choose_marks(found, sheet.printed, 5) == choose_marks(found, sheet.printed)
  expect choose_marks(found, sheet.printed, 6) fails :not_found
}

fn searched(places: [Vec2<F64>], found: [Target], size: Amount? = none) -> Checks {
  Checks(places.map(place => Check { printed: point(place), seen: none }), 0.5, size, found)
}

// Gives the photo some quarter turns clockwise.
fn turn_photo(found: [Target], turns: Turns) -> List<Target> {
  found.map(spot => {
    var centre = spot.centre
    for _ in 0..turns { centre = vec2(F64(cameras.photo_side) - centre.y, centre.x) }
    Target { ..spot, centre }
  })
}

test "a check mark tells which way up a sheet is, from any angle, wherever its corners are" (
  camera: Camera,
  turns: Turns,
  is_skewed: Bool,
) {
  skewed = [vec2(6.0, 6.0), vec2(54.0, 6.0), vec2(46.0, 74.0), vec2(12.0, 70.0)]
  printed = if is_skewed { quad_of(skewed) } else { sheet.printed }
  places = printed.marks.map(mark => mark.vector()) + [vec2(22, 30)]
  found = turn_photo(places.map(place => seen_by(camera, place, 20)), turns)
  choice = choose_marks(found, printed, 5, searched([vec2(22, 30)], found, 5))
  expect choice.turns == turns and choice.is_only_way
  expect choice.marks.turned(turns) == per_corner(i => point(found[i].centre))
}

test "a sheet isn't turned to make its marks the right size, if its check marks pass as it lies" {
  printed = quad_of([vec2(6, 6), vec2(54, 6), vec2(46, 74), vec2(14, 74)])
  places = printed.marks.map(mark => mark.vector()) + [vec2(22, 30)]
  found = turn_photo(places.map(place => target(place.x, place.y, 20)), 2)
  choice = choose_marks(found, printed, 5, searched([vec2(22, 30)], found))
  expect choice.turns == 2

  stray = homographies.fit(printed, choice.marks).to_photo(vec2(22, 30)) else panic("it's in view")
  more = found + [Target { centre: stray, area: 20 }]
  expect choose_marks(more, printed, 5, searched([vec2(22, 30)], more)) fails :not_found
}

// Maps a check mark back to the sheet by a fit of its own, and tries every spot for it.
fn passes_by(four: [Target; 4], turns: Turns, place: Vec2<F64>, found: [Target]) -> Bool {
  seen = quad_of(per_corner(i => four[i].centre)) catch _ { return false }
  to_sheet = homographies.fit(seen, sheet.printed, (4 - turns) % 4)
  found.any(spot => {
    not four.has(spot)
      and to_sheet.to_photo(spot.centre) is some(at)
      and (at - place).length() < 0.5005
  })
}

// Tries every four of the spots, every way round.
fn count_fours_that_pass(place: Vec2<F64>, found: [Target]) -> Int {
  found.sum(a => found.sum(b => found.sum(c => found.count(d => {
    [0, 1, 2, 3].any(turns => passes_by([a, b, c, d], turns, place, found))
  }))))
}

// It's off the diagonals too. On one, it wouldn't move when a corner slides along the other.
const off_centre = vec2(14.0, 34.0)

test "no four are taken or offered unless a check mark passes by them, even if a mark is hidden" (
  camera: Camera,
  turns: Turns,
  seed: u32,
) {
  var rng = random.new(seed)
  var spots = marks_seen_by(camera, edit rng) + [seen_by(camera, off_centre, 20)]
  if rng.below(2) == 0 { _ = spots.remove(rng.below(5)) }
  found = turn_photo(spots + strays_seen_by(camera, edit rng), turns)
  choice = choose_marks(found, sheet.printed, none, searched([off_centre], found)) catch doubt {
    if doubt is :either(one, other) {
      for quad in [one, other] {
        expect [0, 1, 2, 3].any(way => passes_by(spots_at(quad, found), way, off_centre, found))
      }
    }

    return
  }

  ways =
    [0, 1, 2, 3].filter(way => passes_by(spots_at(choice.marks, found), way, off_centre, found))
  expect ways[0] == choice.turns and choice.is_only_way == (ways.size == 1)
  expect choice.turns == 0 or ways.size == 1
}

// Expects the first four spots to be chosen, if a check mark passes by no other four.
fn check_found_among(camera: Camera, turns: Turns, spots: List<Target>, size: Amount?) {
  found = turn_photo(spots + [seen_by(camera, off_centre, 20)], turns)
  four = per_corner(i => found[(i + 4 - turns) % 4])
  if count_fours_that_pass(off_centre, found) > 1 { return }
  if [0, 1, 2, 3].count(way => passes_by(four, way, off_centre, found)) > 1 { return }
  choice = choose_marks(found, sheet.printed, size, searched([off_centre], found, size))
  expect choice.turns == turns and spots_at(choice.marks, found) == four
}

test "the marks are chosen among look-alikes if a check mark passes by no other four" (
  camera: Camera,
  turns: Turns,
  seed: u32,
) {
  var rng = random.new(seed)
  var spots = marks_seen_by(camera, edit rng)
  for _ in 0..rng.below(6) {
    reach = vec2(19 + 10 * rng.float(), 29 + 10 * rng.float())
    spot = vec2(30.0, 40.0) + reach.times(diagonals[rng.below(4)])
    spots.push(seen_by(camera, spot, 8 + 32 * rng.float()))
  }

  check_found_among(camera, turns, spots, if rng.below(2) == 0 { 5 } else { none })
}

test "four weights that a check mark fails by don't hide the marks, however far out they are" (
  camera: Camera,
  turns: Turns,
  seed: u32,
) {
  var rng = random.new(seed)
  spread = 1.1 + rng.float()
  area = 20 * [1.0, spread * spread, 0.3 + 6 * rng.float()][rng.below(3)]
  weights = diagonals.map(diagonal => {
    seen_by(camera, vec2(30.0, 40.0) + vec2(24.0, 34.0).times(diagonal) * spread, area)
  })

  // At a steep enough tilt they don't look like a set, and are like the marks of a larger sheet.
  _ = choose_marks(weights, sheet.printed) catch _ { return }
  size: Amount? = if rng.below(2) == 0 { 5 } else { none }
  check_found_among(camera, turns, marks_seen_by(camera, edit rng) + weights, size)
}

fn choose_by_check(found: [Target]) -> Quad {
  choose_marks(found, sheet.printed, none, searched([off_centre], found)).marks
}

test "marks that lie behind several strays have to match well, and behind one needn't" {
  var found = corners_of(6, 6, 54, 74, 20) + [target(14, 34, 20), target(3, 3, 20)]
  found[1].area = 29
  expect choose_by_check(found) == sheet.printed
  found += [target(58, 3, 10), target(58, 78, 20), target(2, 4, 39), target(56, 79, 39)]
  expect choose_by_check(found) fails :not_found
  found[1].area = 21.9
  expect choose_by_check(found) == sheet.printed
}

test "a chart that a check mark passes by doesn't stand in when a mark is hidden" {
  var corners = corners_of(6, 6, 54, 74, 20)
  _ = corners.remove(each(0..4))
  chart = corners_of(18, 23, 42, 57, 20) + [target(22, 37, 20)]
  expect choose_by_check(chart) succeeds
  expect choose_by_check(corners + chart) fails :not_found
}

// A sheet in an ordinary photo, with the options that truly describe it. Its marks are 2 mm across.
data Layout { view: View, places: [Vec2<F64>; 4], size: Amount?, check_places: List<Vec2<F64>> }

// The place that's these shares of the way across and down, between four others.
fn inside(places: [Vec2<F64>; 4], across: F64, down: F64) -> Vec2<F64> {
  places[0].mix(places[1], across).mix(places[3].mix(places[2], across), down)
}

// The marks are tall, square or skewed, and `--marks` accepts them as they're seen.
fn Layout.random(edit rng: random.Rng) -> Layout {
  (half_width, skew) = [(40.0, 0.0), (70.0, 0.0), (50.0, 25.0)][rng.below(3)]
  places = per_corner(i => {
    inset = vec2(rng.float(), rng.float()) * skew
    vec2(50.0, 70.0) + (vec2(half_width, 70) - inset).times(diagonals[i])
  })

  size: Amount? = if rng.below(2) == 0 { 2 } else { none }
  check_places = [inside(places, 0.11, 0.37), inside(places, 0.93, 0.68)].first_items(rng.below(3))
  loop {
    view = View { ..View.random(edit rng), scale: 20 }
    layout = Layout { view, places, size, check_places }
    _ = layout.seen() catch _ { continue }
    return layout
  }
}

fn Layout.seen(self) -> Quad { quad_of(per_corner(i => @view.see(@places[i]))) }

// Returns the four that the search uses, or the two sets that it lists, given these other spots.
// Each spot is measured to within 4% of its area.
fn Layout.offers(self, others: [Spot], edit rng: random.Rng) -> List<Quad> {
  printed = @check_places + @places
  var found = (printed.map(centre => Spot { centre, size: 2 }) + others).map(spot => {
    truth = @view.target(spot)
    Target { ..truth, area: truth.area * between(edit rng, 0.96, 1.04) }
  })

  rng.shuffle(edit found)
  checks = searched(@check_places, found, @size)
  choice = choose_marks(found, quad_of(@places), @size, checks) catch doubt {
    return if doubt is :either(one, other) { [one, other] } else { [] }
  }

  expect choice.turns == 0 or choice.marks != @seen()
  [choice.marks]
}

// Spots of any size, which are spread between the marks or bunched by one of them.
fn Layout.berries(self, count: Int, edit rng: random.Rng) -> List<Spot> {
  reach = between(edit rng, 0.15, 1)
  first = rng.below(4)
  from_corner = per_corner(i => @places[(first + i) % 4])
  List.filled_by(count, _ => {
    centre = inside(from_corner, reach * rng.float(), reach * rng.float())
    Spot { centre, size: [2, between(edit rng, 1.5, 2.5), between(edit rng, 0.5, 8)][rng.below(3)] }
  })
}

test "in an ordinary photo, the marks are used if nothing else is there" (seed: u32) {
  var rng = random.new(seed)
  layout = Layout.random(edit rng)
  expect layout.offers([], edit rng) == [layout.seen()]
}

test "in an ordinary photo, the marks are used or listed if all else is inside them" (seed: u32) {
  var rng = random.new(seed)
  layout = Layout.random(edit rng)
  berries = layout.berries([1, 6, 30, 200][rng.below(4)], edit rng)
  expect layout.offers(berries, edit rng).has(layout.seen())
}

test "given a size, that holds with a spot of another just outside a mark" (seed: u32) {
  var rng = random.new(seed)
  layout = Layout { ..Layout.random(edit rng), size: 2 }
  corner = rng.below(4)
  centre = layout.places[corner] + diagonals[corner] * between(edit rng, 3, 6)
  stray = Spot { centre, size: [1.2, 3.2][rng.below(2)] }
  berries = layout.berries(60, edit rng).map(berry => Spot { ..berry, size: 1.5 })
  expect layout.offers(berries + [stray], edit rng).has(layout.seen())
}

// Expects the search to use the marks, or else to stop.
fn Layout.expect_no_impostor(self, others: [Spot], edit rng: random.Rng) {
  offers = @offers(others, edit rng)
  expect offers.size != 1 or offers == [@seen()]
}

fn beside(place: Vec2<F64>, distance: F64, edit rng: random.Rng) -> Vec2<F64> {
  place + space.direction(tau * rng.float()) * distance
}

test "in an ordinary photo, look-alikes are never used, whatever seeds are near them" (seed: u32) {
  var rng = random.new(seed)
  layout = Layout.random(edit rng)
  var others = List<Spot>()
  for place in layout.places {
    if rng.below(3) == 0 { continue }
    centre = beside(place, between(edit rng, 3, 8), edit rng)
    others.push(Spot { centre, size: between(edit rng, 1.8, 2.3) })
    for _ in 0..[0, 25][rng.below(2)] {
      others.push(Spot { centre: beside(centre, 2, edit rng), size: between(edit rng, 0.2, 1) })
    }
  }

  layout.expect_no_impostor(others, edit rng)
}

fn check_bunch_behind_stray(seed: u32) {
  var rng = random.new(seed)
  layout = Layout.random(edit rng)
  corner = rng.below(4)
  inward = vec2(50.0, 70.0) - layout.places[corner]
  centre = layout.places[corner] + inward * between(edit rng, 0.1, 0.25)
  var others: List<Spot> = [
    Spot { centre: layout.places[corner] - inward * 0.1, size: between(edit rng, 1.2, 2) },
    Spot { centre, size: between(edit rng, 1.3, 2) },
  ]

  size = between(edit rng, 0.6, 1.4)
  for _ in 0..25 {
    others.push(Spot { centre: beside(centre + inward * 0.04, 2, edit rng), size })
  }

  layout.expect_no_impostor(others, edit rng)
}

test "nor is a berry in a bunch, when a stray outside that mark hides it" (seed: u32) {
  check_bunch_behind_stray(seed)
}

test "that holds for the few berries that pass for the mark" {
  check_bunch_behind_stray(each(37, 192, 896, 1210))
}

test "a look-alike beside a mark is never used, in a photo that's soft or shaded" (seed: u32) {
  var rng = random.new(seed)
  centre = beside(pinhole.corners[rng.below(4)], between(edit rng, 13, 16), edit rng)
  spots = [Spot { centre, size: between(edit rng, 7.5, 9) }] + pinhole.marks(8)
  shot = Shot.random(edit rng, View.random(edit rng), spots, 8)
  choice = choose_marks(targets.find(shot.photo(spots)), quad_of(pinhole.corners)) catch _ {
    return
  }

  expect choice.marks.marks.all(mark => {
    pinhole.corners.any(corner => (shot.view.see(corner) - mark.vector()).length() < 1)
  })
}

test "a stray beside an edge doesn't hide the marks, though it would enclose more" {
  found = corners_of(6, 6, 54, 74, 20) + [target(-12, 28, 20)]
  expect choose_marks(found, sheet.printed).marks == sheet.printed
}

test "from close by, a speck and a weight outside the marks don't hide them" {
  view = View { tilt: 40, direction: each(0.0, 35.0), scale: 20 }
  spots = pinhole.marks(2) + [disc(95, 135, 1.4), disc(0, 0, 3)]
  expect choose_marks(spots.map(spot => view.target(spot)), quad_of(pinhole.corners)).marks
    == quad_of(per_corner(i => view.see(pinhole.corners[i])))
}

test "a berry beside a mark isn't taken for it, though twenty seeds are nearer to the berry" {
  seeds = List.filled_by(20, i => target(F64(i % 5) * 0.4 + 3, F64(i / 5) * 0.4 + 2, 2))
  found = corners_of(6, 6, 54, 74, 20) + [target(4, 4, 23)] + seeds
  expect choose_marks(found, sheet.printed) fails :either(_, sheet.printed)
}
