// Makes the tests' photos. `painted` takes each pixel as it's given. A `Shot` paints spots as a
// camera sees them, and its blur and shadows act on the light, as they do in a real one.
import colors
import math { tau }
import random
import vectors { Vec2, vec2 }
import extra/space
import ../photos { Photo }
import ../ppm
import ./draws { between, up_to_limits }
import ./pinhole { Camera, Pose, Spot, corners, edges, photo_side }

// Makes an 8-bit photo from each pixel's samples.
pub fn painted(width: ppm.Side, height: ppm.Side, paint: fn(Int, Int) -> [u8; 3]) -> Photo {
  var file = ppm.Header { width, height, maxval: 255 }.encode().into_bytes()
  for y in 0..height {
    for x in 0..width { file.extend(paint(x, y)) }
  }

  Photo.new(ppm.read(file))
}

// Makes a photo with another maxval, on whose scale 255 comes to `brightest`.
pub fn rescaled(photo: Photo, brightest: Int, maxval: ppm.Maxval) -> Photo {
  samples = photo.image.samples.map(sample => u16((Int(sample) * brightest + 127) / 255))
  header = ppm.Header { ..photo.image.header, maxval }
  Photo.new(ppm.read(concat([header.encode(), ppm.encode_samples(samples, maxval)])))
}

// The light falls steadily from full at `from` to `dimmest` at `to`, and is even beyond them.
pub data Shade { from: Vec2<F64> = vec2(0, 0), to: Vec2<F64> = vec2(1, 0), dimmest: F64 = 1 }

fn Shade.light(self, at: Vec2<F64>) -> F64 {
  along = (at - @from).dot(@to - @from) / (@to - @from).length_squared()
  1 - (1 - @dimmest) * along.clamp(0, 1)
}

// `blur` is a Gaussian's sigma in pixels, and `paper` and `ink` are samples in full light. Each
// sample is then off by up to `noise`. With hard edges, a pixel is either all ink or all paper.
pub data Shot {
  camera: Camera,
  width: Int,
  height: Int,
  has_hard_edges: Bool = false,
  blur: F64 = 0,
  shade: Shade = Shade {},
  paper: [u8; 3] = [122; 3],
  ink: [u8; 3] = [35; 3],
  noise: F64 = 0,
}

fn whole(number: F64) -> Int { number.round().to_int() else panic("it's near the photo") }

// Adds the share of each pixel that a convex outline covers, by eight lines across it.
fn Shot.cover(self, edit inked: [F64], outline: [Vec2<F64>]) {
  var crossings = Map<Int, List<F64>>()
  for (from, to) in edges(outline) {
    for line in whole(8 * min(from.y, to.y) + 4)..whole(8 * max(from.y, to.y) + 4) {
      along = ((F64(line) - 3.5) / 8 - from.y) / (to.y - from.y)
      crossings.get_or_insert(line, []).push(from.mix(to, along).x)
    }
  }

  for line, xs in crossings {
    (left, right) = (min(xs[0], xs[1]), max(xs[0], xs[1]))
    for x in whole(left)..=whole(right) {
      inked[line / 8 * @width + x] += (min(right, F64(x) + 0.5) - max(left, F64(x) - 0.5)) / 8
    }
  }
}

// Blurs along the rows if `stride` is 1, and down the columns if it's the photo's width.
fn Shot.blurred(self, inked: [F64], stride: Int) -> List<F64> {
  reach = whole(4 * @blur)
  weights = List.filled_by(2 * reach + 1, i => (-(F64(i - reach) / @blur).powi(2) / 2).exp())
  total = weights.sum()
  var spread = List.filled(inked.size, 0.0)
  for at, share in inked {
    if share == 0 { continue }
    for i, weight in weights { spread[at + (i - reach) * stride] += share * weight / total }
  }

  spread
}

const light_of = List.filled_by(256, sample => colors.srgb_to_linear(F64(sample) / 255))

pub fn Shot.photo(self, spots: [Spot]) -> Photo { @photo_over(spots, (_, _) => @paper) }

// In place of plain paper, `ground` gives each pixel's samples as they are without ink.
pub fn Shot.photo_over(self, spots: [Spot], ground: fn(Int, Int) -> [u8; 3]) -> Photo {
  var inked = List.filled(@width * @height, 0.0)
  for spot in spots { @cover(edit inked, @camera.outline(spot)) }
  if @has_hard_edges { inked = inked.map(share => min(share, 1).round()) }
  if @blur > 0 { inked = @blurred(@blurred(inked, 1), @width) }
  var rng = random.new(1)
  painted(@width, @height, (x, y) => {
    share = inked[y * @width + x]
    light = @shade.light(vec2(F64(x), F64(y)))
    var pixel = ground(x, y)
    for i in 0..3 {
      (paper, ink) = (light_of[pixel[i]], light_of[@ink[i]])
      level = colors.linear_to_srgb(light * (paper + (ink - paper) * share))
      pixel[i] = u8(whole(255 * level + between(edit rng, -@noise, @noise)))
    }

    pixel
  })
}

// A sharp photo of the whole sheet on a dark table, in light that falls off toward the bottom.
pub fn on_table(pose: Pose, spots: [Spot]) -> Photo {
  camera = pose.camera()
  shade = Shade { to: vec2(0, F64(photo_side)), dimmest: 0.4 }
  shot = Shot {
    camera,
    width: photo_side,
    height: photo_side,
    has_hard_edges: true,
    shade,
    ink: [25; 3],
  }

  rim = [vec2(0.0, 0.0), vec2(100.0, 0.0), vec2(100.0, 140.0), vec2(0.0, 140.0)]
  sides = edges(rim.map(corner => camera.see(corner)))
  shot.photo_over(spots, (x, y) => {
    is_paper = sides.all(((from, to)) => (to - from).cross(vec2(F64(x), F64(y)) - from) > 0)
    [if is_paper { 250 } else { 55 }; 3]
  })
}

// Cream paper with black, red or grey ink, and grey paper in dim light.
const palettes: [([u8; 3], [u8; 3]); 4] = [
  ([238, 230, 210], [28, 26, 30]),
  ([238, 230, 210], [150, 20, 30]),
  ([238, 230, 210], [95, 95, 95]),
  ([122, 122, 122], [35, 35, 35]),
]

// An ordinary photo that just holds these spots, the narrowest of which is this many pixels across.
// Its light falls off across the whole photo, or at the edge of a shadow by the first spot.
pub fn Shot.random(edit rng: random.Rng, angle: Camera, spots: [Spot], narrowest: F64) -> Shot {
  scale = narrowest / (spots.map(spot => angle.width(spot)).min_by(it => it) else panic("some"))
  var camera = Camera { ..angle, scale }, low = camera.see(spots[0].centre), high = low
  for spot in spots {
    for corner in camera.outline(Spot { ..spot, size: 2.5 * spot.size }) {
      low = low.min(corner)
      high = high.max(corner)
    }
  }

  camera.middle = vec2(rng.float(), rng.float()) - low
  size = high - low + 2.0
  blur = up_to_limits(edit rng, 0, narrowest / 10)
  way = space.direction(tau * rng.float())
  (middle, reach) = if rng.below(2) == 0 {
    (size / 2, size.dot(way.abs()) / 2)
  } else {
    (camera.see(spots[0].centre) + way * between(edit rng, -narrowest, narrowest), 1 + 2 * blur)
  }

  dimmest = up_to_limits(edit rng, 0.4, 1)
  shade = Shade { from: middle - way * reach, to: middle + way * reach, dimmest }
  (paper, ink) = palettes[rng.below(4)]
  noise = up_to_limits(edit rng, 0, 3)
  Shot { camera, width: whole(size.x), height: whole(size.y), blur, shade, paper, ink, noise }
}

test "a spot takes away as much light as its area, however it's tilted or blurred" (seed: u32) {
  var rng = random.new(seed)
  spot = Spot { centre: corners[0], size: 8, square_turn: each(none, some(20.0)) }
  drawn = Shot.random(edit rng, Camera.random(edit rng), [spot], 12)
  shot = Shot { ..drawn, shade: Shade {}, paper: [255; 3], ink: [0; 3], noise: 0 }
  samples = shot.photo([spot]).image.samples
  missing = samples.sum(sample => 1 - colors.srgb_to_linear(F64(sample) / 255)) / 3
  expect (missing / shot.camera.target(spot).area - 1).abs() < 0.005
  expect (shot.camera.width(spot) - 12).abs() < 1e-6
}
