// Makes the true-scale picture. Every refusal comes from making the Plan, so none can come after
// part of the picture has been written.
import parallel
import vectors { Vec2, vec2 }
import ./grids
import ./homographies { Homography }
import ./photos { Photo }
import ./ppm { Header, Maxval }
import ./ppm_format
import ./sheets { Dimensions, Resolution }

// How many pixels outside the photo a source may be.
pub type Margin = F64 where it >= 0, "can't be negative"

pub data Settings {
  resolution: Resolution,
  maxval: Maxval,
  margin: Margin = 0,
  grid: grids.Spacing? = none,
}

// `outside_photo` holds the furthest source's distance, in pixels.
pub type Refusal = at_infinity | outside_photo(F64)

pub type Plan {
  photo: read Photo,
  homography: Homography,
  settings: Settings,
  pub readonly header: Header,
}

pub fn Plan.new(
  photo: Photo,
  size: Dimensions,
  homography: Homography,
  settings: Settings,
) -> Plan {
  claim if succeeds {
    sheets.is_rounded_down(result.header.width, size.width, settings.resolution)
      and sheets.is_rounded_down(result.header.height, size.height, settings.resolution)
      and result.header.maxval == settings.maxval
  }

  header = Header {
    width: settings.resolution.pixels_in(size.width),
    height: settings.resolution.pixels_in(size.height),
    maxval: settings.maxval,
  }

  plan = Plan { photo, homography, settings, header }
  overhang = plan.overhang() else fail Refusal.at_infinity
  if overhang > settings.margin { fail Refusal.outside_photo(overhang) }
  plan
}

// Returns where in the photo the centre of one of the picture's pixels comes from.
fn Plan.source(self, x: Int, y: Int) -> Vec2<F64>? {
  @homography.to_photo((vec2(F64(x), F64(y)) + 0.5) * @settings.resolution.millimetres_per_pixel())
}

// Returns how far outside the photo the furthest source is, or none if one is at infinity.
//
// The corner pixels settle both. Depth is linear across the sheet, so if they're in front of the
// camera then all the pixels are. Their sources are then the corners of a convex shape that holds
// the others, and no point of that shape is further from the photo than all of its corners.
fn Plan.overhang(self) -> F64? {
  var furthest = 0.0
  for y in [0, @header.height - 1] {
    for x in [0, @header.width - 1] {
      furthest = max(furthest, @photo.distance_outside(try @source(x, y)))
    }
  }

  furthest
}

fn Plan.pixel(self, x: Size, y: Size) -> [u16; 3] {
  claim every sample in result { sample <= @header.maxval }

  source = @source(x, y) else panic("the plan has no pixel at infinity")
  var light = @photo.light_at(source)
  if @settings.grid is some(spacing) {
    light = grids.overlay(light, x, y, spacing, @settings.resolution)
  }

  photos.to_samples(light, @header.maxval)
}

// The sample that belongs at this place in the raster.
spec fn Plan.sample(self, index: Int) -> Int {
  x = index / 3 % @header.width
  y = index / 3 / @header.width
  if index >= 0 and y < @header.height { @pixel(x, y)[index % 3] } else { 0 }
}

// Returns the samples of `count` pixels in reading order, starting with the one numbered `first`.
fn Plan.samples(self, first: Size, count: Size) -> List<u16> {
  proved require first + count <= @header.width * @header.height
  claim result.size == count * 3
  claim every sample in result { sample <= @header.maxval }
  claim every i, sample in result { sample == @sample(first * 3 + i) }

  pixels = parallel.filled_by(count, i => {
    @pixel((first + i) % @header.width, (first + i) / @header.width)
  })

  List.filled_by(count * 3, i => pixels[i / 3][i % 3])
}

pub type BatchSize = Size where it > 0

// Passes the PPM file to `add` a batch of pixels at a time, so a picture of any size fits in
// memory.
pub fn Plan.write<E>(self, add: fn([u8]) fails E, batch_size: BatchSize = 1 << 18) {
  add(@header.encode())
  pixel_count = @header.width * @header.height
  for first in 0..pixel_count by batch_size {
    add(ppm.encode_samples(@samples(first, min(batch_size, pixel_count - first)), @header.maxval))
  }
}

// Returns all that `write` passes on. It's here for its claims, since `write` can't make any about
// the calls of `add`.
pub fn Plan.written(self, batch_size: BatchSize) -> List<u8> {
  spec start = @header.encode().size
  spec count = @header.width * @header.height * 3

  // It's the header, then each pixel's three samples in reading order, and nothing else.
  claim result.starts_with(@header.encode())
  claim ppm_format.is_raster(result[start..], count, @header.maxval)
  claim every i in 0..count {
    ppm_format.stored_sample(result[start..], @header.maxval, i) == @sample(i)
  }

  // Whoever reads it finds a valid PPM of the planned size.
  claim ppm_format.is_ppm(result)
  claim ppm_format.layout(result) is some(layout) and @header.matches(layout)

  var file = List<u8>()
  @write(bytes => file.extend(bytes), batch_size)
  proof ppm.header_reads_back(@header, file)
  file
}
