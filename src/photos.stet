// A photo as light. The centre of its top left pixel is at 0,0, and that pixel reaches half a pixel
// to each side.
import colors
import shading { Rgb, rgb }
import vectors { Vec2, vec2 }
import ./ppm { Image, Maxval }

// `light` has the linear light for each sample's value, up to the maxval.
pub type Photo { pub readonly image: Image, light: List<F32> }
  claim @light.size == @image.header.maxval + 1

pub fn Photo.new(take image: Image) -> Photo {
  maxval = image.header.maxval

  // shading only decodes 8-bit sRGB.
  light = List.filled_by(maxval + 1, value => F32(colors.srgb_to_linear(F64(value) / F64(maxval))))
  Photo { image, light }
}

fn Photo.pixel(self, x: Int, y: Int) -> Rgb {
  proved require 0 <= x < @image.header.width and 0 <= y < @image.header.height

  at = (y * @image.header.width + x) * 3
  samples = @image.samples[at..at + 3]
  rgb(@light[samples[0]], @light[samples[1]], @light[samples[2]])
}

// How much each colour counts toward how bright a pixel looks.
pub const red_weight = 2
pub const green_weight = 5
pub const blue_weight = 1
pub const total_weight = red_weight + green_weight + blue_weight

// Returns a pixel's brightness in linear light. Past the photo's edge, the nearest pixels go on.
pub fn Photo.brightness(self, x: Int, y: Int) -> F64 {
  ppm.Header { width, height, .. } = @image.header
  Rgb { r, g, b } = @pixel(x.clamp(0, width - 1), y.clamp(0, height - 1))
  F64(F32(red_weight) * r + F32(green_weight) * g + F32(blue_weight) * b) / F64(total_weight)
}

// Returns the pixels on either side of a position, and how far it is from the first to the second.
// Past the centre of an edge's pixel, there's only that pixel.
fn neighbours(position: F64, size: ppm.Side) -> (Int, Int, F32) {
  proved require not position.is_nan()
  claim never panics
  claim 0 <= result.0 <= result.1 < size

  inside = position.clamp(0, F64(size - 1))
  prove 0 <= inside.floor() <= inside
  before = inside.floor().to_int(0, size - 1) else panic("a position is a number")
  (before, min(before + 1, size - 1), F32(inside - F64(before)))
}

// Blends the four nearest pixels bilinearly, in linear light.
pub fn Photo.light_at(self, at: Vec2<F64>) -> Rgb {
  proved require not at.x.is_nan() and not at.y.is_nan()
  claim never panics

  (left, right, across) = neighbours(at.x, @image.header.width)
  (top, bottom, down) = neighbours(at.y, @image.header.height)
  upper = @pixel(left, top).mix(@pixel(right, top), across)
  lower = @pixel(left, bottom).mix(@pixel(right, bottom), across)
  upper.mix(lower, down)
}

// Returns how many pixels a place is from the photo's edge, or 0 if it's inside. That's to 11
// decimal places, so that noise in a float's last digits doesn't decide a tie with a limit.
pub fn Photo.distance_outside(self, at: Vec2<F64>) -> F64 {
  spec right = F64(@image.header.width) - 0.5
  spec bottom = F64(@image.header.height) - 0.5
  spec past_edges = [-0.5 - at.x, at.x - right, -0.5 - at.y, at.y - bottom]
  claim if at.x.abs() <= 1e59 and at.y.abs() <= 1e59 { result >= 0 }
  claim if -0.5 <= at.x <= right and -0.5 <= at.y <= bottom { result == 0 }

  // A place that's past an edge is at least that far outside, to within rounding.
  claim if at.x.abs() <= 1e20 and at.y.abs() <= 1e20 {
    every past in past_edges { past <= result * 1.000000001 + 1e-9 }
  }

  far_corner = vec2(F64(@image.header.width), F64(@image.header.height)) - 0.5
  offset = at - at.max(vec2(-0.5, -0.5)).min(far_corner)
  proof covers_overshoot(at.x, right, offset.x)
  proof covers_overshoot(at.y, bottom, offset.y)
  proof length_covers_each_axis(offset)
  to_eleven_places(offset.length())
}

// A float of over 1e5 doesn't have that many.
fn to_eleven_places(distance: F64) -> F64 {
  claim if distance >= 0 { result >= 0 and distance <= result * 1.0000000001 + 1e-10 }
  claim if distance == 0 { result == 0 }

  if not (0 < distance <= 1e5) { return distance }
  (distance * 1e11 + 0.5).floor() / 1e11
}

fn nearest_sample(level: F32, maxval: Maxval) -> u16 {
  u16((F64(level) * F64(maxval)).round().to_int_clamped(0, maxval))
}

// Converts light to the nearest sRGB samples.
pub fn to_samples(light: Rgb, maxval: Maxval) -> [u16; 3] {
  claim every sample in result { sample <= maxval }

  Rgb { r, g, b } = light.to_srgb()
  [nearest_sample(r, maxval), nearest_sample(g, maxval), nearest_sample(b, maxval)]
}

proof fn covers_overshoot(position: F64, edge: F64, offset: F64) {
  claim if position.abs() <= 1e20
      and 0 <= edge <= 3e9
      and offset == position - min(max(position, -0.5), edge) {
    offset.abs() <= 2e20
      and position - edge <= offset.abs() * 1.000000000001 + 1e-12
      and -0.5 - position <= offset.abs() * 1.000000000001 + 1e-12
  }
}

proof fn length_covers_each_axis(offset: Vec2<F64>) {
  claim if offset.x.abs() <= 2e20 and offset.y.abs() <= 2e20 {
    offset.x.abs() <= offset.length() * 1.0000000001 + 1e-10
      and offset.y.abs() <= offset.length() * 1.0000000001 + 1e-10
  }
}
