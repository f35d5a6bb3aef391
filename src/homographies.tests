import random
import vectors { vec2 }
import ./testing/pinhole { Pose, sheet }
import ./testing/points { quad_of, rectangle }

test "four marks give the camera's view of the whole sheet" (pose: Pose, x: u8, y: u8) {
  camera = pose.camera()
  spot = vec2(F64(x) / 255 * 100, F64(y) / 255 * 140)
  seen = fit(sheet.printed, camera.marks()).to_photo(spot) else panic("it's in view")
  expect (seen - camera.see(spot)).length() < 1e-5
}

test "the printed marks needn't make a rectangle" (pose: Pose) {
  camera = pose.camera()
  places = [vec2(5.0, 15.0), vec2(83.0, 7.0), vec2(97.0, 107.0), vec2(18.0, 135.0)]
  homography = fit(quad_of(places), quad_of(per_corner(i => camera.see(places[i]))))
  seen = homography.to_photo(vec2(100, 140)) else panic("it's in view")
  expect (seen - camera.see(vec2(100, 140))).length() < 1e-5
}

test "a spot at infinity, or beyond it, has no place in the photo" {
  // The far side looks half as long, so the depth is 1 + y / 64.
  square = rectangle(0, 0, 64, 64)
  homography = fit(square, quad_of([vec2(0, 0), vec2(64, 0), vec2(48, 32), vec2(16, 32)]))
  expect homography.to_photo(vec2(32, -32)) == vec2(32, -64)
  expect homography.to_photo(vec2(32, each(-64.0, -65.0, -1e6))) is none
}

test "a place in the photo leads back to the spot that the camera saw there" (
  pose: Pose,
  x: u8,
  y: u8,
) {
  camera = pose.camera()
  spot = vec2(F64(x) / 255 * 100, F64(y) / 255 * 140)
  found = fit(sheet.printed, camera.marks()).to_sheet(camera.see(spot)) else panic("it's in view")
  expect (found - spot).length() < 1e-5
}

test "a place on the photo's horizon, or beyond it, shows no spot, however its depth rounds" {
  // The far side looks half as long, so the sides meet where y is 10.
  seen = quad_of([vec2(0, 0), vec2(10, 0), vec2(7.5, 5), vec2(2.5, 5)])
  for millimetres in 1..=200 {
    side = F64(millimetres)
    square = rectangle(0, 0, side, side)
    homography = fit(square, seen)
    expect homography.to_sheet(vec2(3, 9.999999)) is some(spot) and spot.y > side * 1e6
    for y in [10.0, 10.000001, 1e10] { expect homography.to_sheet(vec2(3, y)) is none }
  }
}

test "an error is the distance from where a mark lands to where it was seen" {
  square = rectangle(0, 0, 64, 64)
  moved = quad_of([vec2(0, 0), vec2(64, 0), vec2(67, 68), vec2(0, 64)])
  expect fit(square, square).reprojection_errors(square, moved) == [0, 0, 5, 0]
}

// Makes a quad of any accepted shape, by trying random ones.
fn random_quad(edit rng: random.Rng, size: F64, origin: F64) -> Quad {
  loop {
    places = per_corner(_ => vec2(rng.float(), rng.float()) * size + vec2(origin, origin))
    return quad_of(places) catch _ { continue }
  }
}

test "any accepted marks can be fitted, at any scale" (seed: u32) {
  var rng = random.new(seed)
  for sheet_size in [1e-5, 300.0, 1e10] {
    for (size, origin) in [(1e-4, 9e9), (4000.0, 0.0), (2e10, -1e10)] {
      printed = random_quad(edit rng, sheet_size, 0)
      seen = random_quad(edit rng, size, origin)
      errors = fit(printed, seen).reprojection_errors(printed, seen)
      expect errors.all(error => error <= size * 1e-8 + origin.abs() * 1e-15)
    }
  }
}

test "the area scale is that of a tiny square in the camera's view" (pose: Pose) {
  camera = pose.camera()
  spot = vec2(83.0, 17.0)
  across = camera.see(spot + vec2(1e-4, 0)) - camera.see(spot)
  down = camera.see(spot + vec2(0, 1e-4)) - camera.see(spot)
  scale = fit(sheet.printed, camera.marks()).area_scale(spot)
  expect scale.is_near(across.cross(down) * 1e8, 1e-4)
}

test "no mark is taken for one at infinity, though the tilt is as steep as marks can make it" {
  // In each, three marks are bunched at one end, and are only just out of line.
  bunched_last =
    quad_of([vec2(0, 0), vec2(592831, 567585), vec2(581374, 577664), vec2(574741, 583006)])
  bunched_first =
    quad_of([vec2(460394, 440632), vec2(486747, 415190), vec2(999994, 1e6), vec2(448323, 453400)])
  homography = fit(bunched_last, bunched_first)
  expect homography.depth(bunched_last.marks[2].vector()) < 1e-6
  expect homography.reprojection_errors(bunched_last, bunched_first).all(error => error < 1)
}
