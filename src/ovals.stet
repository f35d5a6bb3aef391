// Measures the ink in a spot. Blur moves light about without changing how much there is, so this
// goes by the light that's missing from the paper, and not by how many pixels look dark.
part of targets

// How far out the paper is looked at, in the spot's radii. A square's corners are at 1.41.
const paper_radii = 1.6

// How far out the ink is looked at. Blur doesn't reach this far in.
const ink_radii = 0.3

// A pixel that's within this share of the paper's light or the ink's counts as all one or the
// other, so that grain and noise don't add up.
const noise_share = 0.1

// A spot has stopped growing once its ink has under this many times the area of the oval that it
// was measured in. Moving the ring again would widen it by under 2.5%, so it would lie on much the
// same paper, and isn't worth another pass over the pixels.
const settled_growth = 1.05

// An ellipse in a photo. It's a disc of radius 1 that's stretched by `radii`, and then sheared, so
// that it drops by `slope` for each pixel to the right.
type Oval { centre: Vec2<F64>, radii: Vec2<F64>, slope: F64 }

// Returns the oval that has these moments.
fn Oval.new(centre: Vec2<F64>, variance: Vec2<F64>, covariance: F64) -> Oval {
  slope = covariance / variance.x
  radii = vec2(variance.x, variance.y - slope * covariance).map(it => 2 * it.sqrt())
  Oval { centre, radii, slope }
}

fn Oval.area(self) -> F64 { pi * @radii.x * @radii.y }

// How far it reaches from its centre, across and down.
fn Oval.reach(self) -> Vec2<F64> { vec2(@radii.x, @radii.y.hypot(@slope * @radii.x)) }

// A pixel, and its offset from an oval's centre in that oval's radii.
data Pixel { x: Int, y: Int, offset: Vec2<F64> }

fn Oval.pixel(self, x: Int, y: Int) -> Pixel {
  across = F64(x) - @centre.x
  Pixel { x, y, offset: vec2(across, F64(y) - @centre.y - @slope * across).over(@radii) }
}

fn nearest(position: F64) -> Int {
  position.round().to_int() else panic("a spot fits in its photo")
}

// Returns the pixels of a ring that's this many radii from the centre. Some may be off the photo.
fn Oval.ring(self, radii: F64) -> List<Pixel> {
  steps = nearest((tau * radii * @reach().length()).ceil())
  List.filled_by(steps, step => {
    Vec2 { x, y } = space.direction(tau * F64(step) / F64(steps)).times(@radii) * radii
    @pixel(nearest(@centre.x + x), nearest(@centre.y + y + @slope * x))
  })
}

fn Pixel.light(self, photo: Photo) -> F64 { photo.brightness(@x, @y) }

fn median(values: [F64]) -> F64 { values.sorted_by(it => it)[values.size / 2] }

// The light on the paper around a spot, from its dimmest to its brightest, and which way it rises.
type Lighting { levels: List<F64>, rise: Vec2<F64> }

fn Lighting.new(photo: Photo, ring: [Pixel]) -> Lighting {
  levels = ring.map(pixel => pixel.light(photo)).sorted_by(it => it)
  mean = levels.sum() / F64(levels.size)
  var rise = Vec2<F64>.zero()
  for pixel in ring { rise += pixel.offset * (pixel.light(photo) - mean) }
  Lighting { levels, rise: rise.normalize_or_zero() }
}

// How much of the light that falls on a pixel it sends back. What falls on it is taken to be what
// falls on the ring, as far along the rise. That suits a shadow's edge as well as a gentle slope.
fn Lighting.reflectance(self, photo: Photo, pixel: Pixel) -> F64 {
  // The ring's pixels are spread evenly by angle, and so bunch up at both ends of the rise. The arc
  // cosine is the angle from the dim end to the two that are as far along as this pixel. Over pi,
  // that's the share of the ring that's dimmer, which is where their light is in `levels`.
  dimmer_share = (-pixel.offset.dot(@rise) / paper_radii).clamp(-1, 1).acos() / pi
  pixel.light(photo) / @levels[nearest(dimmer_share * F64(@levels.size - 1))]
}

// Returns an oval of the same shape that has the spot's centre and area.
fn Oval.fitted_to(self, spot: Target) -> Oval {
  Oval { ..self, centre: spot.centre, radii: @radii * (spot.area / @area()).sqrt() }
}

// Measures the ink within the ring of paper, or returns none if part of the ring is as dark as the
// middle.
fn Oval.measure_in_ring(self, photo: Photo) -> Target? {
  lighting = Lighting(photo, @ring(paper_radii))
  middle = @ring(ink_radii)
  if lighting.levels[0] <= median(middle.map(pixel => pixel.light(photo))) { return none }
  darkest = median(middle.map(pixel => lighting.reflectance(photo, pixel)))

  low = @centre - @reach() * paper_radii
  high = @centre + @reach() * paper_radii
  var area = 0.0, sum = Vec2<F64>.zero()
  for y in nearest(low.y)..=nearest(high.y) {
    for x in nearest(low.x)..=nearest(high.x) {
      pixel = @pixel(x, y)
      if pixel.offset.length_squared() > paper_radii * paper_radii { continue }
      darkness = (1 - lighting.reflectance(photo, pixel)) / (1 - darkest)
      share = ((darkness - noise_share) / (1 - 2 * noise_share)).clamp(0, 1)
      area += share
      sum += vec2(F64(x), F64(y)) * share
    }
  }

  Target { centre: sum / area, area }
}

// Measures the spot whose dark pixels make this oval, or returns none if it's crowded. In a soft
// photo they're only its middle, and the ring is on its blurred edge. So the ring is moved out
// until the spot stops growing, which takes three moves for the faintest.
fn Oval.measure(self, photo: Photo) -> Target? {
  var oval = self, spot = try @measure_in_ring(photo)
  for _ in 0..3 {
    if spot.area < settled_growth * oval.area() { break }
    oval = oval.fitted_to(spot)
    spot = oval.measure_in_ring(photo) else break
  }

  spot
}
