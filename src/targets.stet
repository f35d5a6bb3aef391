// Finds the spots in a photo that could be corner marks: dark, solid, compact and on clear paper.
part ovals

import math { pi, tau }
import vectors { Vec2, vec2 }
import extra/space
import ./photos { Photo, blue_weight, green_weight, red_weight, total_weight }
import ./ppm { Image }
import ./sheets { Amount }

// A spot as it's measured. Both are in pixels, as they would be in a sharp, evenly lit photo.
pub data Target { centre: Vec2<F64>, area: F64 }

// Whether a disc with this area is within a tenth of this size across.
pub fn has_size(area: F64, size: Amount) -> Bool {
  0.9 * F64(size) <= 2 * (area / pi).sqrt() <= 1.1 * F64(size)
}

// Smaller spots are dust: in pixels across, and as a share of the photo's shorter side.
const min_diameter = 5.0
const min_diameter_share = 1.0 / 200

// How much of the ellipse with the same moments a spot has to fill. From any angle, a disc fills
// all of it, a square 0.95 and a triangle 0.83.
const min_fill = 0.9

// Rounding to pixels can leave a small square this many short of that.
const fill_slack = 1.5

// A mark that's seen at 70 degrees looks this many times as long as it's wide.
const max_elongation = 3.0

// Paper in a shadow has at least this share of the level that it has in the light.
const shadow_share = 0.6

// A photo's brightness as levels, on the scale of its samples. Telling dark from pale needs only a
// threshold, and has to look at every pixel, so it goes by these small whole numbers. Measuring a
// spot adds up partly inked pixels, which only works in linear light, so that goes by
// `Photo.brightness`.
data Grey { width: ppm.Side, height: ppm.Side, levels: List<u16> }

fn Grey.new(image: Image) -> Grey {
  levels = List.filled_by(image.samples.size / 3, i => {
    pixel = image.samples[i * 3..i * 3 + 3]
    (r, g, b) = (Int(pixel[0]), Int(pixel[1]), Int(pixel[2]))
    u16((red_weight * r + green_weight * g + blue_weight * b) / total_weight)
  })

  Grey { width: image.header.width, height: image.header.height, levels }
}

// Returns a pixel's place in `levels`, or none if it's off the photo.
fn Grey.index(self, x: Int, y: Int) -> Int? {
  if 0 <= x < @width and 0 <= y < @height { y * @width + x } else { none }
}

// The paper is taken to be the brightest twentieth of the photo, which allows for some glare.
fn Grey.paper_level(self) -> Int {
  var counts = List.filled(65536, 0)
  for level in @levels { counts[level] += 1 }
  var brighter = 0
  for level in reverse 1..counts.size {
    brighter += counts[level]
    if brighter * 20 >= @levels.size { return level }
  }

  0
}

// Sums over a patch of dark pixels, which give its centre and shape. Positions are from `origin`,
// which keeps the squares small.
data PatchSums {
  origin: Vec2<F64>,
  count: F64 = 0,
  sum: Vec2<F64> = Vec2.zero(),
  square_sum: Vec2<F64> = Vec2.zero(),
  product_sum: F64 = 0,
}

fn PatchSums.add(edit self, at: Vec2<F64>) {
  offset = at - @origin
  @count += 1
  @sum += offset
  @square_sum += offset.times(offset)
  @product_sum += offset.x * offset.y
}

fn PatchSums.mean_offset(self) -> Vec2<F64> { @sum / @count }
fn PatchSums.centre(self) -> Vec2<F64> { @origin + @mean_offset() }

// Along each axis. A pixel is a square, whose own variance is a twelfth.
fn PatchSums.variance(self) -> Vec2<F64> {
  (@square_sum / @count - @mean_offset().times(@mean_offset())).map(it => it + 1.0 / 12)
}

fn PatchSums.covariance(self) -> F64 { @product_sum / @count - @mean_offset().x * @mean_offset().y }

fn PatchSums.is_solid_and_compact(self) -> Bool {
  variance = @variance()
  covariance = @covariance()

  // The ellipse's radii are twice the standard deviations along its axes.
  radii_product = 4 * (variance.x * variance.y - covariance * covariance).sqrt()
  radii_squares = 4 * (variance.x + variance.y)
  @count + fill_slack >= min_fill * pi * radii_product
    and radii_squares / radii_product <= max_elongation + 1 / max_elongation
}

// Returns the levels on a ring, or none if some of it is off the photo.
fn Grey.ring(self, oval: Oval, radii: F64) -> List<F64>? {
  var levels = List<F64>()
  for pixel in oval.ring(radii) { levels.push(F64(@levels[try @index(pixel.x, pixel.y)])) }
  levels
}

// Whether a ring around the oval is all in the photo, and at least twice as bright as its middle,
// but for a shadow. That rules out letters in a word, a berry on its stalk and the grain of a dark
// table.
fn Grey.is_clear_around(self, oval: Oval) -> Bool {
  paper = @ring(oval, paper_radii) else return false
  ink = median(@ring(oval, ink_radii) else panic("it's inside the other ring"))
  lit = paper.max_by(it => it) else panic("a ring has pixels")
  lit >= 2 * ink and paper.all(level => level >= min(2 * ink, shadow_share * lit))
}

fn PatchSums.as_target(self, photo: Photo, grey: Grey, min_area: F64) -> Target? {
  dark = Oval(@centre(), @variance(), @covariance())
  spot = try dark.measure(photo)

  // It's dust only if it's too small by both counts, since the ink is measured a little short.
  if max(@count, spot.area) < min_area { return none }

  // In a soft photo, the ring around just the dark pixels may be on the spot's own edge.
  if not (grey.is_clear_around(dark) or grey.is_clear_around(dark.fitted_to(spot))) { return none }
  spot
}

// Removes from `dark` the pixel at `start` and all that are joined to it, and returns their sums.
fn take_patch(grey: Grey, edit dark: [Bool], start: Int) -> PatchSums {
  var patch = PatchSums { origin: vec2(F64(start % grey.width), F64(start / grey.width)) }
  var frontier = Deque<(Int, Int)>()
  frontier.push_back((start % grey.width, start / grey.width))
  dark[start] = false
  while frontier.pop_front() is some((x, y)) {
    patch.add(vec2(F64(x), F64(y)))
    for (next_x, next_y) in [(x - 1, y), (x + 1, y), (x, y - 1), (x, y + 1)] {
      if grey.index(next_x, next_y) is some(next) and dark[next] {
        dark[next] = false
        frontier.push_back((next_x, next_y))
      }
    }
  }

  patch
}

pub fn find(photo: Photo) -> List<Target> {
  grey = Grey.new(photo.image)
  paper = grey.paper_level()
  diameter = max(min_diameter, F64(min(grey.width, grey.height)) * min_diameter_share)
  min_area = pi / 4 * diameter * diameter

  // Half of the paper's level is about a fifth of its light, which is darker than most shadows.
  var dark = grey.levels.map(level => 2 * Int(level) < paper)
  var patches = List<PatchSums>()
  for start in 0..dark.size {
    if not dark[start] { continue }
    patch = take_patch(grey, edit dark, start)

    // Blur can leave just the middle half of a spot's width dark.
    if 4 * patch.count >= min_area and patch.is_solid_and_compact() { patches.push(patch) }
  }

  var targets = List<Target?>.filled(patches.size, none)
  targets.parallel_each((i, edit target) => {
    target = patches[i].as_target(photo, grey, min_area)
  })

  targets.filter_map(it => it)
}
