import random
import ./testing/painter { painted }
import ./quads { per_corner }
import ./testing/exact_model { Scene }
import ./testing/pinhole { Pose, photo_side, sheet }
import ./testing/points { quad_of, rectangle }

fn at_resolution(pixels: sheets.Amount) -> Settings {
  Settings { resolution: Resolution { pixels, per: :millimetre }, maxval: 255 }
}

fn picture(plan: Plan, batch_size: BatchSize = 1000) -> ppm.Image {
  ppm.read(plan.written(batch_size))
}

test "a photo that's already flat comes out unchanged, in batches of any size" {
  photo = painted(7, 5, (x, y) => [u8(x * 40), u8(y * 60), u8(x * y)])
  homography = homographies.fit(rectangle(0, 0, 7, 5), rectangle(-0.5, -0.5, 6.5, 4.5))
  plan = Plan.new(photo, Dimensions { width: 7, height: 5 }, homography, at_resolution(1))
  expect picture(plan, each(1, 4, 7, 35, 36)) == photo.image
}

// Each pixel's red and green are its own position, so the picture shows where it was sampled.
const ramps = painted(photo_side, photo_side, (x, y) => [u8(x), u8(y), 0]) catch _ {
  panic("it's a valid PPM")
}

test "each pixel shows what the camera saw at that spot of the sheet" (pose: Pose) {
  camera = pose.camera()
  homography = homographies.fit(sheet.printed, camera.marks())
  settings = Settings { resolution: Resolution { pixels: 4, per: :inch }, maxval: 25_500 }
  image = picture(Plan.new(ramps, sheet.size, homography, settings))
  expect image.header == Header { width: 15, height: 22, maxval: 25_500 }
  for y in 0..22 {
    for x in 0..15 {
      at = (y * 15 + x) * 3
      sampled = vec2(F64(image.samples[at]), F64(image.samples[at + 1])) / 100
      expected = camera.see(vec2(F64(x) + 0.5, F64(y) + 0.5) * (25.4 / 4))
      expect (sampled - expected).length() < 0.02
    }
  }
}

test "a source may be as far outside the photo as the margin, and no further" {
  photo = painted(8, 8, (_, _) => [9, 9, 9])
  size = Dimensions { width: 8, height: 8 }
  (x, y) = each((3.0, 0.0), (-3.0, 0.0), (0.0, 3.0), (0.0, -3.0))
  homography =
    homographies.fit(rectangle(0, 0, 8, 8), rectangle(x - 0.5, y - 0.5, x + 7.5, y + 7.5))
  plan = Plan.new(photo, size, homography, Settings { ..at_resolution(1), margin: 2.5 })
  expect picture(plan) == photo.image
  expect plan.mapping.overhang(photo) == 2.5
  expect Plan.new(photo, size, homography, Settings {
    ..at_resolution(1),
    margin: 2.49,
  }) fails Refusal.outside_photo(_)
}

test "whichever side is at the margin, it may be a millionth past and no more" (seed: u32) {
  var rng = random.new(seed)
  (width, height) = (10 + rng.below(50), 10 + rng.below(50))
  photo = painted(width, height, (_, _) => [0; 3])
  size = Dimensions { width: 12, height: 7 }
  margin = F64(rng.below(2) * rng.below(40)) / 4
  settings = Settings { ..at_resolution(1), margin }

  // The marks are at the outer pixels' centres, so they're the furthest sources.
  printed = rectangle(0.5, 0.5, 11.5, 6.5)
  for side in 0..4 {
    for millionths in 0..=2 {
      [left, top, right, bottom] =
        per_corner(i => if i == side { margin + F64(millionths) / 1e6 } else { 0.0 })
      seen =
        rectangle(-0.5 - left, -0.5 - top, F64(width) - 0.5 + right, F64(height) - 0.5 + bottom)
      homography = homographies.fit(printed, seen)
      if millionths <= 1 {
        expect Plan.new(photo, size, homography, settings) succeeds
      } else {
        expect Plan.new(photo, size, homography, settings) fails Refusal.outside_photo(_)
      }
    }
  }
}

test "no margin lets through a sheet that reaches the horizon" {
  // The depth is 0 where y is 0.5 or 16.5, so the first row is at infinity or beyond it.
  top = each(64.5, 80.5)
  seen = quad_of([vec2(0, 0), vec2(64, 0), vec2(48, 32), vec2(16, 32)])
  homography = homographies.fit(rectangle(0, top, 64, top + 64), seen)
  settings = Settings { ..at_resolution(1), margin: F64.infinity() }
  expect Plan.new(
    ramps,
    Dimensions { width: 64, height: 150 },
    homography,
    settings,
  ) fails Refusal.at_infinity
}

test "a row that's exactly on the horizon is refused, however its depth rounds" {
  // The far side looks half as long, so the horizon is one side above the marks, where y is 0.5.
  // With a side of 65, the depth there rounds to just over 0.
  seen = quad_of([vec2(0, 0), vec2(10, 0), vec2(7.5, 5), vec2(2.5, 5)])
  settings = Settings { ..at_resolution(1), margin: 1e300 }
  size = Dimensions { width: 200, height: 401 }
  for millimetres in 1..=200 {
    side = F64(millimetres)
    on_horizon = homographies.fit(rectangle(0, side + 0.5, side, 2 * side + 0.5), seen)
    expect Plan.new(ramps, size, on_horizon, settings) fails Refusal.at_infinity

    in_front = homographies.fit(rectangle(0, side + 0.499999, side, 2 * side + 0.499999), seen)
    expect Plan.new(ramps, size, in_front, settings) succeeds
  }
}

// The spec's rule, tried on every pixel of the sheet at one pixel to 5 mm.
fn refusal_by_every_pixel(homography: Homography, margin: F64) -> Refusal? {
  var furthest = 0.0
  for y in 0..28 {
    for x in 0..20 {
      source =
        homography.to_photo(vec2(F64(x) * 5 + 2.5, F64(y) * 5 + 2.5)) else return :at_infinity
      outside = source.map(position => max(0, max(-0.5 - position, position - 239.5)))
      furthest = max(furthest, outside.x.hypot(outside.y))
    }
  }

  if furthest > margin + 1e-6 { :outside_photo(furthest) } else { none }
}

test "the corners refuse just what a look at every pixel would" {
  var rng = random.new(1), accepted = 0, infinite = 0, outside = 0
  for _ in 0..20_000 {
    places = per_corner(_ => vec2(rng.float(), rng.float()) * 240)
    homography = homographies.fit(sheet.printed, quad_of(places) catch _ { continue })
    settings = Settings { ..at_resolution(0.2), margin: rng.float() * 50 }
    expected = refusal_by_every_pixel(homography, settings.margin)
    plan = Plan.new(ramps, sheet.size, homography, settings) catch Refusal(refusal) {
      if refusal is :outside_photo(distance) {
        expect expected is some(:outside_photo(furthest)) and distance.is_near(furthest, 1e-6)
        outside += 1
      } else {
        expect expected == :at_infinity
        infinite += 1
      }

      continue
    }

    expect expected is none
    expect picture(plan).header.width == 20
    accepted += 1
  }

  expect min(accepted, min(infinite, outside)) >= 50
}

fn plan_for(scene: Scene, photo: Photo, margin: Margin) -> Plan {
  homography = homographies.fit(scene.printed_marks(), scene.seen_marks())
  settings = Settings { resolution: scene.resolution(), maxval: 255, margin }
  Plan.new(photo, scene.size(), homography, settings)
}

type Reach = inside | outside | infinite

// Expects the scene to need a millionth less margin than its furthest pixel does, to within
// rounding.
fn expect_exact_refusals(scene: Scene) -> Reach {
  photo = painted(scene.photo_width, scene.photo_height, (_, _) => [0; 3])
  furthest = scene.furthest_outside() else {
    expect plan_for(scene, photo, 1e300) fails Refusal.at_infinity
    return :infinite
  }

  rounding = 1e-11 * (1 + furthest * furthest)
  needed = furthest - 1e-6
  plan = plan_for(scene, photo, max(0, needed + rounding))
  expect plan.header == Header { width: scene.width(), height: scene.height(), maxval: 255 }
  if needed < rounding { return :inside }
  expect plan_for(scene, photo, needed - rounding) fails Refusal.outside_photo(_)
  :outside
}

test "any sheet, resolution and photo is refused just when an exact look at every pixel says" (
  seed: u32,
) {
  var rng = random.new(seed)
  _ = expect_exact_refusals(Scene.random(edit rng))
}

test "refusals match the exact model in many scenes of each kind, some one pixel across" {
  var rng = random.new(2), reaches = List<Reach>(), thin = 0
  for _ in 0..2000 {
    scene = Scene.random(edit rng)
    reaches.push(expect_exact_refusals(scene))
    if min(scene.width(), scene.height()) == 1 { thin += 1 }
  }

  for reach in Reach.all { expect reaches.count(it => it == reach) >= 50 }
  expect thin >= 50
}
