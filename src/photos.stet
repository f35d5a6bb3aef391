// A photo as light. The centre of its top left pixel is at 0,0, and that pixel reaches half a pixel
// to each side.
import colors
import shading { Rgb, rgb }
import vectors { Vec2, vec2 }
import ./ppm { Image, Maxval }

// `light` has the linear light for each sample's value, up to the maxval.
pub type Photo { pub readonly image: Image, light: List<F32> }
  claim @light.size == @image.header.maxval + 1

pub fn Photo.new(take image: Image) -> Photo {
  maxval = image.header.maxval

  // shading only decodes 8-bit sRGB.
  light = List.filled_by(maxval + 1, value => F32(colors.srgb_to_linear(F64(value) / F64(maxval))))
  Photo { image, light }
}

fn Photo.pixel(self, x: Int, y: Int) -> Rgb {
  proved require 0 <= x < @image.header.width and 0 <= y < @image.header.height

  at = (y * @image.header.width + x) * 3
  samples = @image.samples[at..at + 3]
  rgb(@light[samples[0]], @light[samples[1]], @light[samples[2]])
}

// Returns the pixels on either side of a position, and how far it is from the first to the second.
// Past the centre of an edge's pixel, there's only that pixel.
fn neighbours(position: F64, size: ppm.Side) -> (Int, Int, F32) {
  claim 0 <= result.0 <= result.1 < size

  inside = position.clamp(0, F64(size - 1))
  before = inside.floor().to_int(0, size - 1) else panic("a position is a number")
  (before, min(before + 1, size - 1), F32(inside - F64(before)))
}

// Blends the four nearest pixels bilinearly, in linear light.
pub fn Photo.light_at(self, at: Vec2<F64>) -> Rgb {
  (left, right, across) = neighbours(at.x, @image.header.width)
  (top, bottom, down) = neighbours(at.y, @image.header.height)
  upper = @pixel(left, top).mix(@pixel(right, top), across)
  lower = @pixel(left, bottom).mix(@pixel(right, bottom), across)
  upper.mix(lower, down)
}

// Returns how many pixels a place is from the photo's edge, or 0 if it's inside.
pub fn Photo.distance_outside(self, at: Vec2<F64>) -> F64 {
  far_corner = vec2(F64(@image.header.width), F64(@image.header.height)) - 0.5
  (at - at.max(vec2(-0.5, -0.5)).min(far_corner)).length()
}

fn nearest_sample(level: F32, maxval: Maxval) -> u16 {
  u16((F64(level) * F64(maxval)).round().to_int_clamped(0, maxval))
}

// Converts light to the nearest sRGB samples.
pub fn to_samples(light: Rgb, maxval: Maxval) -> [u16; 3] {
  claim every sample in result { sample <= maxval }

  Rgb { r, g, b } = light.to_srgb()
  [nearest_sample(r, maxval), nearest_sample(g, maxval), nearest_sample(b, maxval)]
}
