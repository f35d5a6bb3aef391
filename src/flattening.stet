// Makes the true-scale picture. Every refusal comes from making the Plan, so none can come after
// part of the picture has been written.
import parallel
import vectors { Vec2, vec2 }
import ./grids
import ./homographies { Homography }
import ./photos { Photo }
import ./ppm { Header, Maxval, Side }
import ./ppm_format
import ./sheets { Dimensions, Resolution }

// How many pixels outside the photo a source may be.
pub type Margin = F64 where it >= 0, "can't be negative"

// Marks are rounded to a millionth of a pixel, so that much past the margin counts as within it.
const margin_allowance = 1e-6

pub data Settings {
  resolution: Resolution,
  maxval: Maxval,
  margin: Margin = 0,
  grid: grids.Spacing? = none,
}

// `outside_photo` holds the furthest source's distance, in pixels.
pub type Refusal = at_infinity | outside_photo(F64)

// The picture's pixels, laid over the photo.
data Mapping { homography: Homography, resolution: Resolution, width: Side, height: Side }

// Returns where on the sheet the centre of one of the picture's pixels is.
fn Mapping.centre(self, x: Int, y: Int) -> Vec2<F64> {
  claim if 0 <= x < @width and 0 <= y < @height { homographies.is_in_reach(result) }

  (vec2(F64(x), F64(y)) + 0.5) * @resolution.millimetres_per_pixel()
}

// Returns where in the photo that pixel comes from.
fn Mapping.source(self, x: Int, y: Int) -> Vec2<F64>? { @homography.to_photo(@centre(x, y)) }

spec fn Mapping.has_every_source(self) -> Bool {
  every y in 0..@height {
    every x in 0..@width { @source(x, y) is not none }
  }
}

// A millionth of a pixel past the margin counts as within it.
spec fn Mapping.has_corners_within(self, photo: Photo, margin: F64) -> Bool {
  every y in [0, @height - 1] {
    every x in [0, @width - 1] {
      @source(x, y) is some(source) and photo.distance_outside(source) <= margin + 1e-6
    }
  }
}

// Returns how far outside the photo the furthest source is, or none if one is at infinity.
//
// The corner pixels settle both. Depth is linear across the sheet, so if they're in front of the
// camera then all the pixels are. Their sources are then the corners of a convex shape that holds
// the others, and no point of that shape is further from the photo than all of its corners.
fn Mapping.overhang(self, photo: Photo) -> F64? {
  claim (result is not none) == @has_every_source()
  claim if result is some(distance) {
    distance >= 0 and every margin: Margin {
      @has_corners_within(photo, margin) == (distance <= margin + 1e-6)
    }
  }

  var furthest = 0.0
  for y in [0, @height - 1] {
    for x in [0, @width - 1] {
      furthest = max(furthest, photo.distance_outside(try @source(x, y)))
    }
  }

  prove every y in 0..@height {
    every x in 0..@width { @source(x, y) is not none }
  } by {
    corners_suffice(self, x, y)
  }

  furthest
}

pub type Plan {
  photo: read Photo,
  mapping: Mapping,
  settings: Settings,
  pub readonly header: Header,
}
  claim @mapping.width == @header.width and @mapping.height == @header.height
  claim @mapping.has_every_source()
  claim @mapping.has_corners_within(@photo, @settings.margin)

pub fn Plan.new(
  photo: Photo,
  size: Dimensions,
  homography: Homography,
  settings: Settings,
) -> Plan {
  claim if succeeds {
    sheets.is_rounded_down(result.header.width, size.width, settings.resolution)
      and sheets.is_rounded_down(result.header.height, size.height, settings.resolution)
      and result.header.maxval == settings.maxval
  }

  // A picture whose size is allowed is refused exactly when the sources call for it.
  claim if settings.resolution.pixels_in(size.width) returns width
      and settings.resolution.pixels_in(size.height) returns height {
    mapping = Mapping { homography, resolution: settings.resolution, width, height }
    if not mapping.has_every_source() {
      fails Refusal.at_infinity
    } else if not mapping.has_corners_within(photo, settings.margin) {
      fails Refusal.outside_photo(_)
    } else {
      succeeds
        and identical(result.mapping, mapping)
        and identical(result.settings, settings)
        and identical(result.photo, photo)
    }
  }

  width = settings.resolution.pixels_in(size.width)
  height = settings.resolution.pixels_in(size.height)
  mapping = Mapping { homography, resolution: settings.resolution, width, height }
  overhang = mapping.overhang(photo) else fail Refusal.at_infinity
  if overhang > settings.margin + margin_allowance { fail Refusal.outside_photo(overhang) }
  Plan { photo, mapping, settings, header: Header { width, height, maxval: settings.maxval } }
}

fn Plan.pixel(self, x: Size, y: Size) -> [u16; 3] {
  proved require x < @header.width and y < @header.height
  claim never panics
  claim every sample in result { sample <= @header.maxval }

  source = @mapping.source(x, y) else panic("the plan has no pixel at infinity")
  var light = @photo.light_at(source)
  if @settings.grid is some(spacing) {
    light = grids.overlay(light, x, y, spacing, @settings.resolution)
  }

  photos.to_samples(light, @header.maxval)
}

// The sample that belongs at this place in the raster.
spec fn Plan.sample(self, index: Int) -> Int {
  x = index / 3 % @header.width
  y = index / 3 / @header.width
  if index >= 0 and y < @header.height { @pixel(x, y)[index % 3] } else { 0 }
}

// Returns the samples of `count` pixels in reading order, starting with the one numbered `first`.
fn Plan.samples(self, first: Int, count: Size) -> List<u16> {
  proved require 0 <= first and first + count <= @header.width * @header.height
  claim never panics
  claim result.size == count * 3
  claim every sample in result { sample <= @header.maxval }
  claim every i, sample in result { sample == @sample(first * 3 + i) }

  pixels = parallel.filled_by(count, i => {
    @pixel((first + i) % @header.width, (first + i) / @header.width)
  })

  List.filled_by(count * 3, i => pixels[i / 3][i % 3])
}

pub type BatchSize = Size where it > 0

// Passes the PPM file to `add` a batch of pixels at a time, so a picture of any size fits in
// memory.
pub fn Plan.write<E>(self, add: fn([u8]) fails E, batch_size: BatchSize = 1 << 18) {
  // No pixel stops it partway through the picture.
  claim never panics

  add(@header.encode())
  pixel_count = @header.width * @header.height
  for first in 0..pixel_count by batch_size {
    add(ppm.encode_samples(@samples(first, min(batch_size, pixel_count - first)), @header.maxval))
  }
}

// Returns all that `write` passes on. It's here for its claims, since `write` can't make any about
// the calls of `add`.
pub fn Plan.written(self, batch_size: BatchSize) -> List<u8> {
  spec start = @header.encode().size
  spec count = @header.width * @header.height * 3

  // It's the header, then each pixel's three samples in reading order, and nothing else.
  claim result.starts_with(@header.encode())
  claim ppm_format.is_raster(result[start..], count, @header.maxval)
  claim every i in 0..count {
    ppm_format.stored_sample(result[start..], @header.maxval, i) == @sample(i)
  }

  // Whoever reads it finds a valid PPM of the planned size.
  claim ppm_format.is_ppm(result)
  claim ppm_format.layout(result) is some(layout) and @header.matches(layout)

  var file = List<u8>()
  @write(bytes => file.extend(bytes), batch_size)
  proof ppm.header_reads_back(@header, file)
  file
}

proof fn corners_suffice(mapping: Mapping, x: Int, y: Int) {
  spec right = mapping.width - 1
  spec bottom = mapping.height - 1

  require 0 <= x <= right, 0 <= y <= bottom
  require mapping.source(0, 0) is not none, mapping.source(right, 0) is not none
  require mapping.source(0, bottom) is not none, mapping.source(right, bottom) is not none

  claim mapping.source(x, y) is not none

  pixel_size = mapping.resolution.millimetres_per_pixel()
  centres_keep_order(x, right, pixel_size)
  centres_keep_order(y, bottom, pixel_size)
  homographies.in_view_between(
    mapping.homography,
    mapping.centre(0, 0),
    mapping.centre(right, bottom),
    mapping.centre(x, y),
  )
}

// The prover can find this by itself, but takes far longer.
proof fn centres_keep_order(index: Int, last: Int, pixel_size: F64) {
  require 0 <= index <= last < ppm.max_side, 0 < pixel_size <= 3e7
  claim (F64(0) + 0.5) * pixel_size
    <= (F64(index) + 0.5) * pixel_size
    <= (F64(last) + 0.5) * pixel_size
}
