// The search when the marks' size is given.
import math { pi }
import random
import vectors { vec2 }
import ../homographies
import ../quads { per_corner }
import ../search { choose_marks }
import ../targets { Target }
import ../testing/draws { between }
import ../testing/painter { on_table }
import ../testing/pinhole { Pose, disc, life_size, sheet }
import ../testing/points { quad_of }
import ../testing/spot_sets {
  cluttered, corners_of, look_alike_seen_by, marks_of_area, marks_seen_by, spots_at, strays_seen_by,
  target, weights_seen_by,
}

fn disc_area(diameter: F64) -> F64 { pi * diameter * diameter / 4 }

// Whether these four are each within a tenth of 8 mm across. It maps a tiny square from the photo
// back to the sheet, so it doesn't share the search's way of measuring.
fn are_eight_across(four: [Target; 4]) -> Bool {
  seen = quad_of(per_corner(i => four[i].centre)) catch _ { return false }
  to_sheet = homographies.fit(seen, sheet.printed)
  four.all(spot => {
    [at, right, below] = [vec2(0.0, 0.0), vec2(1e-5, 0.0), vec2(0.0, 1e-5)].map(step => {
      to_sheet.to_photo(spot.centre + step) else panic("it's in view")
    }) else panic("there are three")

    7.2 * 7.2 <= spot.area * (right - at).cross(below - at) * 1e10 * 4 / pi <= 8.8 * 8.8
  })
}

// Tries every four of the spots, in every order.
fn count_fours_eight_across(found: [Target]) -> Int {
  found.sum(a => found.sum(b => found.sum(c => found.count(d => are_eight_across([a, b, c, d])))))
}

test "given a size, finds discs in a photo from any angle" (pose: Pose) {
  found = targets.find(on_table(pose, cluttered))
  expect choose_marks(found, sheet.printed, 8) == choose_marks(found, sheet.printed)
  expect choose_marks(found, sheet.printed, 9.6) fails :not_found
}

test "each spot may be a tenth off the size, as the four would flatten it, and no more" {
  scale = each(0.5, 1.0, 20.0)
  (diameter, is_near) = each((7.199, false), (7.201, true), (8.799, true), (8.801, false))
  var corners = corners_of(10 * scale, 10 * scale, 90 * scale, 130 * scale, disc_area(8 * scale))
  corners[each(0..4)].area = disc_area(diameter * scale)
  if is_near {
    expect choose_marks(corners, sheet.printed, 8) succeeds
  } else {
    expect choose_marks(corners, sheet.printed, 8) fails :not_found
  }
}

test "given a size, no spot of another is taken or offered, even if a mark is hidden" (
  pose: Pose,
  seed: u32,
) {
  camera = pose.camera()
  var rng = random.new(seed)
  var found = marks_seen_by(camera, edit rng)
  if rng.below(2) == 0 { _ = found.remove(rng.below(4)) }
  found += strays_seen_by(camera, edit rng)
  chosen = choose_marks(found, sheet.printed, 8) catch doubt {
    if doubt is :either(one, other) {
      expect are_eight_across(spots_at(one, found)) and are_eight_across(spots_at(other, found))
    }

    return
  }

  expect are_eight_across(spots_at(chosen.marks, found))
}

test "given a size, a chart that flattens to it doesn't stand in when a mark is hidden" {
  var corners = marks_of_area(disc_area(8))
  _ = corners.remove(each(0..4))
  chart = corners_of(30, 40, 70, 100, disc_area(4))
  expect choose_marks(chart, sheet.printed, 8) succeeds
  expect choose_marks(corners + chart, sheet.printed, 8) fails :not_found
}

test "given a size, four that flatten to it are still a rival" {
  found = marks_of_area(disc_area(8)) + corners_of(20, 25, 80, 115, disc_area(6))
  expect choose_marks(found, sheet.printed, 8) fails :either(_, _)
}

test "given a size, the marks are chosen if no other four spots on the sheet have it" (
  pose: Pose,
  seed: u32,
) {
  camera = pose.camera()
  var rng = random.new(seed)
  var found = marks_seen_by(camera, edit rng)
  for _ in 0..rng.below(7) { found.push(look_alike_seen_by(camera, edit rng)) }
  rng.shuffle(edit found)
  if count_fours_eight_across(found) == 1 {
    expect choose_marks(found, sheet.printed, 8).marks == camera.marks()
  }
}

test "given a size, marks that lie behind spots of nearly that size have to match well" {
  var corners = marks_of_area(disc_area(8))
  look_alikes = [target(3, 3, disc_area(6)), target(97, 137, disc_area(11))]
  expect choose_marks(corners + look_alikes, sheet.printed) fails :not_found
  corners[1].area = disc_area(8) * 1.09
  expect choose_marks(corners + look_alikes, sheet.printed, 8).marks == sheet.printed
  corners[1].area = disc_area(8) * 1.11
  expect choose_marks(corners + look_alikes, sheet.printed, 8) fails :not_found
}

test "given a size, four weights of another don't hide the marks, however far out they are" (
  pose: Pose,
  seed: u32,
) {
  camera = pose.camera()
  var rng = random.new(seed)
  spread = 1.1 + rng.float()
  flattened_ratio = [between(edit rng, 0.3, 0.72), between(edit rng, 1.3, 4.4)][rng.below(2)]
  weights = weights_seen_by(camera, spread, flattened_ratio * spread * spread)

  // At a steep enough tilt they don't look like a set, and are like the marks of a larger sheet.
  _ = choose_marks(weights, sheet.printed) catch _ { return }
  found = marks_seen_by(camera, edit rng) + weights
  if count_fours_eight_across(found) == 1 {
    expect choose_marks(found, sheet.printed, 8).marks == camera.marks()
  }
}

test "given a size, a mark isn't left out with three larger spots that look like weights" {
  larger = [disc(4.55, 2.39, 11.37), disc(94.29, 10.2, 9.61), disc(11.56, 133.19, 10.26)]
  others = [disc(12.22, 133.48, 9.91), disc(9.84, 9.77, 9.69), disc(13.55, 18.26, 10.91)]
  measured = [disc(10, 10, 7.93), disc(90, 10, 8.13), disc(90, 130, 8.16), disc(10, 130, 8.01)]
  found = (larger[..] + others + measured).map(spot => life_size.target(spot))
  expect choose_marks(found, sheet.printed, 8).marks == sheet.printed
}
