// The search when there are check marks.
import random
import vectors { Vec2, vec2 }
import ../checks { Check, Checks }
import ../homographies
import ../quads { Quad, Turns, per_corner }
import ../search { choose_marks }
import ../sheets { Amount }
import ../targets { Target }
import ../testing/draws { between }
import ../testing/pinhole { Camera, Pose, photo_side, sheet }
import ../testing/points { point, quad_of }
import ../testing/spot_sets {
  corners_of, look_alike_seen_by, marks_of_area, marks_seen_by, seen_by, spots_at, strays_seen_by,
  target, weights_seen_by,
}

// A check mark's place. It's off the diagonals too, since on one it wouldn't move when a corner
// slides along the other.
const off_centre = vec2(23.0, 59.0)

// Check marks that are searched for. The tolerance is loose, so that wrong fours often pass too.
fn searched(places: [Vec2<F64>], found: [Target], size: Amount? = none) -> Checks {
  Checks(places.map(place => Check { printed: point(place), seen: none }), 0.85, size, found)
}

fn choose_by_check(found: [Target]) -> Quad {
  choose_marks(found, sheet.printed, none, searched([off_centre], found)).marks
}

// Gives the photo some quarter turns clockwise.
fn turn_photo(found: [Target], turns: Turns) -> List<Target> {
  found.map(spot => {
    var centre = spot.centre
    for _ in 0..turns { centre = vec2(F64(photo_side) - centre.y, centre.x) }
    Target { ..spot, centre }
  })
}

// Maps a check mark back to the sheet by a fit of its own, and tries every spot for it.
fn passes_by(four: [Target; 4], turns: Turns, place: Vec2<F64>, found: [Target]) -> Bool {
  seen = quad_of(per_corner(i => four[i].centre)) catch _ { return false }
  to_sheet = homographies.fit(seen, sheet.printed, (4 - turns) % 4)
  found.any(spot => {
    not four.has(spot)
      and to_sheet.to_photo(spot.centre) is some(at)
      and (at - place).length() < 0.8505
  })
}

// Tries every four of the spots, every way round.
fn count_fours_that_pass(place: Vec2<F64>, found: [Target]) -> Int {
  found.sum(a => found.sum(b => found.sum(c => found.count(d => {
    [0, 1, 2, 3].any(turns => passes_by([a, b, c, d], turns, place, found))
  }))))
}

// Expects the first four spots to be chosen, if a check mark passes by no other four.
fn expect_found_among(camera: Camera, turns: Turns, spots: List<Target>, size: Amount?) {
  found = turn_photo(spots + [seen_by(camera, off_centre)], turns)
  four = per_corner(i => found[(i + 4 - turns) % 4])
  if count_fours_that_pass(off_centre, found) > 1 { return }
  if [0, 1, 2, 3].count(way => passes_by(four, way, off_centre, found)) > 1 { return }
  choice = choose_marks(found, sheet.printed, size, searched([off_centre], found, size))
  expect choice.turns == turns and spots_at(choice.marks, found) == four
}

test "a check mark tells which way up a sheet is, from any angle, wherever its corners are" (
  pose: Pose,
  turns: Turns,
  is_skewed: Bool,
) {
  camera = pose.camera()
  skewed = [vec2(10.0, 10.0), vec2(90.0, 10.0), vec2(77.0, 130.0), vec2(20.0, 123.0)]
  printed = if is_skewed { quad_of(skewed) } else { sheet.printed }
  places = printed.marks.map(mark => mark.vector()) + [vec2(37, 52)]
  found = turn_photo(places.map(place => seen_by(camera, place)), turns)
  choice = choose_marks(found, printed, 8, searched([vec2(37, 52)], found, 8))
  expect choice.turns == turns and choice.is_only_way
  expect choice.marks.turned(turns) == per_corner(i => point(found[i].centre))
}

test "a sheet isn't turned to make its marks the right size, if its check marks pass as it lies" {
  printed = quad_of([vec2(10, 10), vec2(90, 10), vec2(77, 130), vec2(23, 130)])
  places = printed.marks.map(mark => mark.vector()) + [vec2(37, 52)]
  found = turn_photo(places.map(place => target(place.x, place.y, 20)), 2)
  choice = choose_marks(found, printed, 5, searched([vec2(37, 52)], found))
  expect choice.turns == 2

  stray = homographies.fit(printed, choice.marks).to_photo(vec2(37, 52)) else panic("it's in view")
  more = found + [Target { centre: stray, area: 20 }]
  expect choose_marks(more, printed, 5, searched([vec2(37, 52)], more)) fails :not_found
}

test "no four are taken or offered unless a check mark passes by them, even if a mark is hidden" (
  pose: Pose,
  turns: Turns,
  seed: u32,
) {
  camera = pose.camera()
  var rng = random.new(seed)
  var spots = marks_seen_by(camera, edit rng) + [seen_by(camera, off_centre)]
  if rng.below(2) == 0 { _ = spots.remove(rng.below(5)) }
  found = turn_photo(spots + strays_seen_by(camera, edit rng), turns)
  choice = choose_marks(found, sheet.printed, none, searched([off_centre], found)) catch doubt {
    if doubt is :either(one, other) {
      for quad in [one, other] {
        expect [0, 1, 2, 3].any(way => passes_by(spots_at(quad, found), way, off_centre, found))
      }
    }

    return
  }

  ways =
    [0, 1, 2, 3].filter(way => passes_by(spots_at(choice.marks, found), way, off_centre, found))
  expect ways[0] == choice.turns and choice.is_only_way == (ways.size == 1)
  expect choice.turns == 0 or ways.size == 1
}

test "a chart that a check mark passes by doesn't stand in when a mark is hidden" {
  var corners = marks_of_area(20)
  _ = corners.remove(each(0..4))
  chart = corners_of(30, 40, 70, 100, 20) + [target(36.5, 64.5, 20)]
  expect choose_by_check(chart) succeeds
  expect choose_by_check(corners + chart) fails :not_found
}

test "the marks are chosen among look-alikes if a check mark passes by no other four" (
  pose: Pose,
  turns: Turns,
  seed: u32,
) {
  camera = pose.camera()
  var rng = random.new(seed)
  var spots = marks_seen_by(camera, edit rng)
  for _ in 0..rng.below(6) { spots.push(look_alike_seen_by(camera, edit rng)) }
  expect_found_among(camera, turns, spots, if rng.below(2) == 0 { 8 } else { none })
}

test "marks that lie behind several strays have to match well, and behind one needn't" {
  var found = marks_of_area(20) + [target(23, 59, 20), target(5, 5, 20)]
  found[1].area = 29
  expect choose_by_check(found) == sheet.printed
  found += [target(97, 5, 10), target(97, 137, 20), target(3, 6.5, 39), target(93, 139, 39)]
  expect choose_by_check(found) fails :not_found
  found[1].area = 21.9
  expect choose_by_check(found) == sheet.printed
}

test "four weights that a check mark fails by don't hide the marks, however far out they are" (
  pose: Pose,
  turns: Turns,
  seed: u32,
) {
  camera = pose.camera()
  var rng = random.new(seed)
  spread = 1.1 + rng.float()
  area_ratio = [1.0, spread * spread, between(edit rng, 0.3, 6.3)][rng.below(3)]
  weights = weights_seen_by(camera, spread, area_ratio)

  // At a steep enough tilt they don't look like a set, and are like the marks of a larger sheet.
  _ = choose_marks(weights, sheet.printed) catch _ { return }
  size: Amount? = if rng.below(2) == 0 { 8 } else { none }
  expect_found_among(camera, turns, marks_seen_by(camera, edit rng) + weights, size)
}
