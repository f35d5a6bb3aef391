// Simulates hand-held photos of a sheet of 100 by 140 mm: close, tilted, soft and unevenly lit.
// Blur and shadows act on the light, as they do in a real camera.
import colors
import math { pi, tau }
import random
import vectors { Vec2, vec2 }
import extra/space
import ./cameras
import ./photos { Photo }
import ./targets { Target }

pub const corners = [vec2(10.0, 10.0), vec2(90.0, 10.0), vec2(90.0, 130.0), vec2(10.0, 130.0)]

pub fn between(edit rng: random.Rng, low: F64, high: F64) -> F64 {
  low + (high - low) * rng.float()
}

// As `between`, but half the time it's one of the ends.
pub fn up_to_limits(edit rng: random.Rng, low: F64, high: F64) -> F64 {
  [low, high, between(edit rng, low, high), between(edit rng, low, high)][rng.below(4)]
}

// A pinhole camera that's `distance` millimetres from the sheet's middle. It sees that at `middle`,
// with `scale` pixels to the millimetre. Angles are in degrees, and `direction` is the tilt's.
pub data View {
  tilt: F64 = 0,
  direction: F64 = 0,
  turn: F64 = 0,
  distance: F64 = 140,
  scale: F64 = 1,
  middle: Vec2<F64> = Vec2.zero(),
}

fn rotated(point: Vec2<F64>, degrees: F64) -> Vec2<F64> {
  point.rotate(space.direction_from_degrees(degrees))
}

pub fn View.see(self, on_sheet: Vec2<F64>) -> Vec2<F64> {
  flat = rotated(on_sheet - vec2(50.0, 70.0), @direction)
  tilted = rotated(vec2(flat.y, 0), @tilt)
  zoom = @scale * @distance / (@distance + tilted.y)
  rotated(vec2(flat.x, tilted.x), @turn - @direction) * zoom + @middle
}

// Tilted by up to 40 degrees in any direction, and turned any way round.
pub fn View.random(edit rng: random.Rng) -> View {
  View {
    tilt: up_to_limits(edit rng, 0, 40),
    direction: between(edit rng, 0, 360),
    turn: 45 * F64(rng.below(8)) + between(edit rng, -1, 1).powi(3) * 22.5,
    distance: up_to_limits(edit rng, 140, 400),
  }
}

// A disc, or a square of the same area that's turned by some degrees. Lengths are in millimetres.
pub data Spot { centre: Vec2<F64>, size: F64, square_turn: F64? = none }

pub fn disc(x: F64, y: F64, size: F64) -> Spot { Spot { centre: vec2(x, y), size } }
pub fn marks(size: F64) -> List<Spot> { corners.map(centre => Spot { centre, size }) }

// The corners of the spot's outline in the photo.
fn View.outline(self, spot: Spot) -> List<Vec2<F64>> {
  count = if spot.square_turn is none { 32 } else { 4 }
  radius = spot.size / 2 * (tau / F64(count) / (tau / F64(count)).sin()).sqrt()
  List.filled_by(count, i => {
    degrees = F64(i) * 360 / F64(count) + (spot.square_turn else 0)
    @see(spot.centre + rotated(vec2(radius, 0), degrees))
  })
}

fn edges(outline: [Vec2<F64>]) -> List<(Vec2<F64>, Vec2<F64>)> {
  List.filled_by(outline.size, i => (outline[i], outline[(i + 1) % outline.size]))
}

// The spot as a perfect search would find it.
pub fn View.target(self, spot: Spot) -> Target {
  area = edges(@outline(spot)).sum(((from, to)) => from.cross(to)) / 2
  Target { centre: @see(spot.centre), area }
}

// How many pixels the spot is across its narrowest way.
pub fn View.width(self, spot: Spot) -> F64 {
  outline = @outline(spot)
  widths = edges(outline).filter_map(((from, to)) => {
    outline.map(corner => (to - from).cross(corner - from) / (to - from).length()).max_by(it => it)
  })

  widths.min_by(it => it) else panic("it has edges")
}

// The light falls steadily from full at `from` to `dimmest` at `to`, and is even beyond them.
pub data Shade { from: Vec2<F64> = vec2(0, 0), to: Vec2<F64> = vec2(1, 0), dimmest: F64 = 1 }

fn Shade.light(self, at: Vec2<F64>) -> F64 {
  along = (at - @from).dot(@to - @from) / (@to - @from).length_squared()
  1 - (1 - @dimmest) * along.clamp(0, 1)
}

// `blur` is a Gaussian's sigma in pixels, and `paper` and `ink` are samples in full light. Each
// sample is then off by up to `noise`.
pub data Shot {
  view: View,
  width: Int,
  height: Int,
  blur: F64 = 0,
  shade: Shade = Shade {},
  paper: [u8; 3] = [122; 3],
  ink: [u8; 3] = [35; 3],
  noise: F64 = 0,
}

fn whole(number: F64) -> Int { number.round().to_int() else panic("it's near the photo") }

// Adds the share of each pixel that a convex outline covers, by eight lines across it.
fn Shot.cover(self, edit inked: [F64], outline: [Vec2<F64>]) {
  var crossings = Map<Int, List<F64>>()
  for (from, to) in edges(outline) {
    for line in whole(8 * min(from.y, to.y) + 4)..whole(8 * max(from.y, to.y) + 4) {
      along = ((F64(line) - 3.5) / 8 - from.y) / (to.y - from.y)
      crossings.get_or_insert(line, []).push(from.mix(to, along).x)
    }
  }

  for line, xs in crossings {
    (left, right) = (min(xs[0], xs[1]), max(xs[0], xs[1]))
    for x in whole(left)..=whole(right) {
      inked[line / 8 * @width + x] += (min(right, F64(x) + 0.5) - max(left, F64(x) - 0.5)) / 8
    }
  }
}

// Blurs along the rows if `stride` is 1, and down the columns if it's the photo's width.
fn Shot.blurred(self, inked: [F64], stride: Int) -> List<F64> {
  reach = whole(4 * @blur)
  weights = List.filled_by(2 * reach + 1, i => (-(F64(i - reach) / @blur).powi(2) / 2).exp())
  total = weights.sum()
  var spread = List.filled(inked.size, 0.0)
  for at, share in inked {
    if share == 0 { continue }
    for i, weight in weights { spread[at + (i - reach) * stride] += share * weight / total }
  }

  spread
}

pub fn Shot.photo(self, spots: [Spot]) -> Photo {
  var inked = List.filled(@width * @height, 0.0)
  for spot in spots { @cover(edit inked, @view.outline(spot)) }
  if @blur > 0 { inked = @blurred(@blurred(inked, 1), @width) }
  paper = @paper.map(sample => colors.srgb_to_linear(F64(sample) / 255))
  ink = @ink.map(sample => colors.srgb_to_linear(F64(sample) / 255))
  var rng = random.new(1)
  cameras.painted(@width, @height, (x, y) => {
    share = inked[y * @width + x]
    light = @shade.light(vec2(F64(x), F64(y)))
    var pixel = [u8(0); 3]
    for i in 0..3 {
      level = colors.linear_to_srgb(light * (paper[i] + (ink[i] - paper[i]) * share))
      pixel[i] = u8(whole(255 * level + between(edit rng, -@noise, @noise)))
    }

    pixel
  })
}

// Cream paper with black, red or grey ink, and grey paper in dim light.
const palettes: [([u8; 3], [u8; 3]); 4] = [
  ([238, 230, 210], [28, 26, 30]),
  ([238, 230, 210], [150, 20, 30]),
  ([238, 230, 210], [95, 95, 95]),
  ([122, 122, 122], [35, 35, 35]),
]

// An ordinary photo that just holds these spots, the narrowest of which is this many pixels across.
// Its light falls off across the whole photo, or at the edge of a shadow by the first spot.
pub fn Shot.random(edit rng: random.Rng, angle: View, spots: [Spot], narrowest: F64) -> Shot {
  scale = narrowest / (spots.map(spot => angle.width(spot)).min_by(it => it) else panic("some"))
  var view = View { ..angle, scale }, low = view.see(spots[0].centre), high = low
  for spot in spots {
    for corner in view.outline(Spot { ..spot, size: 2.5 * spot.size }) {
      low = low.min(corner)
      high = high.max(corner)
    }
  }

  view.middle = vec2(rng.float(), rng.float()) - low
  size = high - low + 2.0
  blur = up_to_limits(edit rng, 0, narrowest / 10)
  way = space.direction(tau * rng.float())
  (middle, reach) = if rng.below(2) == 0 {
    (size / 2, size.dot(way.abs()) / 2)
  } else {
    (view.see(spots[0].centre) + way * between(edit rng, -narrowest, narrowest), 1 + 2 * blur)
  }

  dimmest = up_to_limits(edit rng, 0.4, 1)
  shade = Shade { from: middle - way * reach, to: middle + way * reach, dimmest }
  (paper, ink) = palettes[rng.below(4)]
  noise = up_to_limits(edit rng, 0, 3)
  Shot { view, width: whole(size.x), height: whole(size.y), blur, shade, paper, ink, noise }
}

test "a spot takes away as much light as its area, however it's tilted or blurred" (seed: u32) {
  var rng = random.new(seed)
  spot = Spot { centre: corners[0], size: 8, square_turn: each(none, some(20.0)) }
  drawn = Shot.random(edit rng, View.random(edit rng), [spot], 12)
  shot = Shot { ..drawn, shade: Shade {}, paper: [255; 3], ink: [0; 3], noise: 0 }
  samples = shot.photo([spot]).image.samples
  missing = samples.sum(sample => 1 - colors.srgb_to_linear(F64(sample) / 255)) / 3
  expect (missing / shot.view.target(spot).area - 1).abs() < 0.005
  expect (shot.view.width(spot) - 12).abs() < 1e-6
}
