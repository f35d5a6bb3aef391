import random
import ./testing/draws { between, up_to_limits }
import ./testing/painter { Shade, Shot, painted, rescaled }
import ./testing/pinhole { Camera, Spot, disc }

// Searches a photo of paper that's inked where `is_inked` says, given an offset from 30,25.
fn find_in(is_inked: fn(Int, Int) -> Bool, paper: u8 = 230, ink: u8 = 30) -> List<Target> {
  find(painted(60, 50, (x, y) => [if is_inked(x - 30, y - 25) { ink } else { paper }; 3]))
}

fn in_disc(x: Int, y: Int) -> Bool { x * x + y * y <= 36 }

test "finds the centre and area of a disc, in bright light or dim" {
  (paper, ink) = each((u8(230), u8(30)), (u8(255), u8(120)), (u8(40), u8(5)))
  expect find_in(in_disc, paper, ink) == [Target { centre: vec2(30, 25), area: 113 }]
}

test "finds the same disc at any maxval, however little of the scale is used" (maxval: ppm.Maxval) {
  photo =
    painted(60, 50, (x, y) => if in_disc(x - 30, y - 25) { [20, 30, 60] } else { [255, 250, 220] })
  for (brightest, scale) in [(maxval, maxval), (maxval, 65535), (256, 256), (65535, 65535)] {
    expect find(rescaled(photo, brightest, scale)) == [Target { centre: vec2(30, 25), area: 113 }]
  }
}

test "finds a square, however it's turned, and a disc that's seen at a slant" {
  expect find_in((x, y) => 0 <= x < 10 and 0 <= y < 10)
    == [Target { centre: vec2(34.5, 29.5), area: 100 }]
  expect find_in((x, y) => x.abs() + y.abs() <= 7).size == 1
  expect find_in((x, y) => 4 * (x + y) * (x + y) + (x - y) * (x - y) <= 250).size == 1
}

test "passes over dust, strokes, rings and triangles" {
  expect find_in((x, y) => x.abs() <= 1 and y.abs() <= 1) == []
  expect find_in((x, y) => x.abs() <= 12 and y.abs() <= 2) == []
  expect find_in((x, y) => 36 < x * x + y * y <= 100) == []
  expect find_in((x, y) => x >= -5 and y >= -5 and x + y <= 6) == []
}

test "passes over a disc that's faint, crowded, or cut by the photo's edge" {
  expect find_in(in_disc, ink: 120) == []
  expect find_in((x, y) => in_disc(x, y) or x == 9) == []
  expect find_in((x, y) => in_disc(x + 26, y)) == []
}

test "a blank photo has no targets" {
  is_black = each(true, false)
  expect find_in((_, _) => is_black, ink: 0) == []
  expect find(painted(1, 1, (_, _) => [0; 3])) == []
}

test "whatever the photo, a target is inside it" (seed: u32, darkness: u8) {
  var rng = random.new(seed)
  blocks = List.filled_by(120, _ => rng.below(512) < darkness)
  for target in find_in((x, y) => blocks[(y + 25) / 5 * 12 + (x + 30) / 5]) {
    expect 0 < target.centre.x < 59 and 0 < target.centre.y < 49
  }
}

test "in a photo of specks of any colour, a target is inside it and has an area" (
  seed: u32,
  darkness: u8,
) {
  var rng = random.new(seed)
  side = 1 + rng.below(4)
  blocks = List.filled_by(60 * 50, _ => {
    limit = if rng.below(512) < darkness { 100 } else { 256 }
    [u8(limit - 1 - rng.below(100)), u8(limit - 1 - rng.below(100)), u8(rng.below(256))]
  })

  for target in find(painted(60, 50, (x, y) => blocks[y / side * 60 + x / side])) {
    expect 0 < target.centre.x < 59 and 0 < target.centre.y < 49 and target.area >= 1
  }
}

fn in_box(x: Int, y: Int, width: Int, height: Int) -> Bool { 0 <= x < width and 0 <= y < height }

test "a spot needs the area of a disc 5 pixels across" {
  expect find_in((x, y) => in_box(x, y, 5, 4)).size == 1
  expect find_in((x, y) => in_box(x, y, 5, 4) and x + y > 0) == []
}

test "in a large photo, a spot needs the area of a disc that's 1/200 of the shorter side across" {
  set_time_limit(120s)

  // A disc that's 6 pixels across has an area of 28.3.
  photo = painted(1200, 1300, (x, y) => {
    [if in_box(x - 20, y - 20, 5, 5) or in_box(x - 60, y - 20, 6, 5) { 30 } else { 230 }; 3]
  })

  expect find(photo) == [Target { centre: vec2(62.5, 22), area: 30 }]
}

test "a spot has to be darker than half the paper's level" {
  expect find_in(in_disc, paper: 230, ink: 114).size == 1
  expect find_in(in_disc, paper: 230, ink: 115) == []
}

test "a patch of glare isn't taken for the paper's level" {
  photo = painted(60, 50, (x, y) => {
    [if in_box(x, y, 12, 12) { 255 } else if in_disc(x - 30, y - 25) { 20 } else { 100 }; 3]
  })

  expect find(photo) == [Target { centre: vec2(30, 25), area: 113 }]
}

test "a spot counts by how dark it looks, and not by one of its colours" {
  (ink, count) = each(([u8(0), 0, 255], 1), ([u8(255), 0, 0], 1), ([u8(0), 255, 0], 0))
  photo = painted(60, 50, (x, y) => if in_disc(x - 30, y - 25) { ink } else { [230; 3] })
  expect find(photo).size == count
}

// A disc or a square at one of the sheet's corners.
fn any_spot(edit rng: random.Rng) -> Spot {
  square_turn: F64? = if rng.below(2) == 0 { none } else { 90 * rng.float() }
  Spot { centre: pinhole.corners[rng.below(4)], size: 6, square_turn }
}

// Expects the size to within a twentieth, and the centre to within a twentieth of the width.
fn expect_true(measured: Target, spot: Spot, camera: Camera) {
  truth = camera.target(spot)
  expect 0.95 < (measured.area / truth.area).sqrt() < 1.05
  expect (measured.centre - truth.centre).length() < camera.width(spot) / 20
}

fn expect_ordinary_spot_found(seed: u32, has_neighbour: Bool) {
  var rng = random.new(seed)
  spot = any_spot(edit rng)
  var spots: List<Spot> = [spot]
  if has_neighbour {
    // That leaves a radius of clear paper, even at a square's corner.
    apart = spot.size * if spot.square_turn is none { 1.5 } else { 1.63 }
    centre = spot.centre + space.direction(tau * rng.float()) * apart
    spots.push(Spot { centre, size: spot.size })
  }

  shot = Shot.random(edit rng, Camera.random(edit rng), spots, up_to_limits(edit rng, 8, 30))
  found = find(shot.photo(spots))
  expect found.size == spots.size
  for drawn in spots {
    nearest = found.min_by(it => (it.centre - shot.camera.see(drawn.centre)).length())
    expect_true(nearest else panic("it was found"), drawn, shot.camera)
  }
}

test "a spot is found and measures true in any ordinary photo" (seed: u32, has_neighbour: Bool) {
  expect_ordinary_spot_found(seed, has_neighbour)
}

test "a small grey square that a shadow's edge cuts across is found and measures true" {
  expect_ordinary_spot_found(256949, false)
}

fn count_in(shot: Shot, spots: [Spot]) -> Int { find(shot.photo(spots)).size }

const close_up = Shot { camera: Camera { scale: 2, middle: vec2(30, 30) }, width: 60, height: 60 }

test "a grey disc is found in a soft photo, and at the edge of a shadow" {
  shadow = Shade { from: vec2(35, 0), to: vec2(38, 0), dimmest: 0.4 }
  shot = each(
    Shot { ..close_up, blur: 1.2, ink: [56; 3] },
    Shot { ..close_up, shade: shadow, ink: [48; 3] },
  )
  expect count_in(shot, [disc(50, 70, 6)]) == 1
}

test "a mark that's squashed along a diagonal is found, though a berry is a radius from it" {
  camera = Camera { tilt: 40, turn: 45, scale: 4, middle: vec2(130, -70) }
  spots = [disc(50, 130, 6), disc(50, 121, 6)]
  expect count_in(Shot { ..close_up, camera }, spots) == 2
}

test "a square that's 8 pixels across is found, however its edges round to pixels" {
  spot = Spot { centre: vec2(50, 70), size: 4.53, square_turn: F64(each(0..45)) }
  expect count_in(close_up, [spot]) == 1
}

test "a far mark that's just over 1/200 of the shorter side isn't dust" {
  set_time_limit(120s)

  // It has the area of a disc that's 6.2 pixels across.
  camera = Camera { tilt: 40, distance: 1e6, scale: 1.18, middle: vec2(20.5, 20.5) }
  expect count_in(Shot { camera, width: 1200, height: 1200 }, [disc(50, 70, 6)]) == 1
}

test "a spot's true size decides whether it's dust" (seed: u32, is_dust: Bool) {
  var rng = random.new(seed)
  spot = disc(50, 70, 6)
  width = if is_dust { between(edit rng, 2, 4.5) } else { between(edit rng, 5.25, 8) }

  shot = Shot.random(edit rng, Camera {}, [spot], width)
  expect count_in(shot, [spot]) == if is_dust { 0 } else { 1 }
}
