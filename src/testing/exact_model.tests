// Random sheets and photos, and where the spec says that each pixel comes from. That's worked out
// in whole numbers, so it knows just what's at infinity, and it shares nothing with the fit.
import random
import vectors { Vec2, vec2 }
import ../quads { Millionths, Quad, per_corner }
import ../sheets { Dimensions, Resolution, Unit }
import ./points { quad_of }

// In whole millimetres on the sheet, or whole pixels in the photo.
pub data Place { x: i128, y: i128 }

pub data Scene {
  sheet_width: Int,
  sheet_height: Int,
  printed: [Place; 4],
  photo_width: Int,
  photo_height: Int,
  seen: [Place; 4],
  tenths_of_pixels: Int,
  per: Unit,
}

fn between(edit rng: random.Rng, low: Int, high: Int) -> Int { low + rng.below(high - low + 1) }

fn vectors_of(places: [Place; 4]) -> [Vec2<F64>; 4] {
  per_corner(i => vec2(F64(places[i].x), F64(places[i].y)))
}

// Makes marks of any accepted shape, up to `reach` outside a rectangle of this size.
fn random_marks(edit rng: random.Rng, width: Int, height: Int, reach: Int) -> [Place; 4] {
  loop {
    places = per_corner(_ => Place {
      x: between(edit rng, -reach, width + reach),
      y: between(edit rng, -reach, height + reach),
    })

    _ = quad_of(vectors_of(places)) catch _ { continue }
    return places
  }
}

// The picture may be wide, tall or a single pixel, and the marks may be outside the photo.
pub fn Scene.random(edit rng: random.Rng) -> Scene {
  sheet_width = between(edit rng, 2, 14)
  sheet_height = between(edit rng, 2, 14)
  photo_width = between(edit rng, 1, 40)
  photo_height = between(edit rng, 1, 40)
  per: Unit = if rng.below(2) == 0 { :millimetre } else { :inch }
  least = (if per == :inch { 254 } else { 10 }).ceil_div(min(sheet_width, sheet_height))
  Scene {
    sheet_width,
    sheet_height,
    printed: random_marks(edit rng, sheet_width, sheet_height, 0),
    photo_width,
    photo_height,
    seen: random_marks(edit rng, photo_width, photo_height, 10 * rng.below(2)),
    tenths_of_pixels: between(edit rng, least, least * 6),
    per,
  }
}

pub fn Scene.printed_marks(self) -> Quad { quad_of(vectors_of(@printed)) }
pub fn Scene.seen_marks(self) -> Quad { quad_of(vectors_of(@seen)) }

pub fn Scene.size(self) -> Dimensions {
  Dimensions {
    width: Millionths.units(@sheet_width * 1_000_000),
    height: Millionths.units(@sheet_height * 1_000_000),
  }
}

pub fn Scene.resolution(self) -> Resolution {
  Resolution { pixels: Millionths.units(@tenths_of_pixels * 100_000), per: @per }
}

fn Scene.tenths_of_millimetres(self) -> Int {
  if @per == :inch { 254 } else { 10 }
}

// The picture's width and height.
pub fn Scene.width(self) -> Int { @sheet_width * @tenths_of_pixels / @tenths_of_millimetres() }
pub fn Scene.height(self) -> Int { @sheet_height * @tenths_of_pixels / @tenths_of_millimetres() }

// Says how much of each of the first three marks makes up a place, by the areas that face them.
fn shares(marks: [Place; 4], at: Place) -> List<i128> {
  List.filled_by(3, i => {
    (b, c) = (marks[(i + 1) % 3], marks[(i + 2) % 3])
    (b.x - at.x) * (c.y - at.y) - (b.y - at.y) * (c.x - at.x)
  })
}

// Returns the pixel's source, or none if it's at infinity or beyond. A homography multiplies each
// share by a constant, and the fourth mark says what those are.
pub fn Scene.source(self, x: Int, y: Int) -> Vec2<F64>? {
  // In these units, a pixel's centre is at whole numbers.
  scale = 2 * @tenths_of_pixels
  marks = per_corner(i => Place { x: @printed[i].x * scale, y: @printed[i].y * scale })
  centre = Place {
    x: (2 * x + 1) * @tenths_of_millimetres(),
    y: (2 * y + 1) * @tenths_of_millimetres(),
  }

  on_sheet = shares(marks, centre)
  from = shares(@printed, @printed[3])
  to = shares(@seen, @seen[3])
  divisor = (from[0] * from[1] * from[2]).abs()
  var depth: i128 = 0, across: i128 = 0, down: i128 = 0
  for i in 0..3 {
    weight = on_sheet[i] * to[i] * (divisor / from[i])
    depth += weight
    across += weight * @seen[i].x
    down += weight * @seen[i].y
  }

  if depth <= 0 { return none }
  vec2(F64(across), F64(down)) / F64(depth)
}

// Looks at every pixel. Returns how far outside the photo the furthest source is, which is negative
// if they're all well inside, or none if one is at infinity.
pub fn Scene.furthest_outside(self) -> F64? {
  var furthest = -F64.infinity()
  for y in 0..@height() {
    for x in 0..@width() {
      source = try @source(x, y)
      across = max(-0.5 - source.x, source.x - (F64(@photo_width) - 0.5))
      down = max(-0.5 - source.y, source.y - (F64(@photo_height) - 0.5))
      furthest =
        max(furthest, if min(across, down) > 0 { across.hypot(down) } else { max(across, down) })
    }
  }

  furthest
}

// How many times as wide as it's tall the marks' outline is, by the lengths of its sides.
fn aspect(marks: [Place; 4]) -> F64 {
  [top, right, bottom, left] = per_corner(i => {
    (from, to) = (marks[i], marks[(i + 1) % 4])
    vec2(F64(to.x - from.x), F64(to.y - from.y)).length()
  })

  (top + bottom) / (left + right)
}

// How much the marks are stretched if they're wide on the sheet and tall in the photo, or the
// reverse. Otherwise it's 1.
pub fn Scene.sideways_stretch(self) -> F64 {
  (printed, seen) = (aspect(@printed), aspect(@seen))
  if (printed > 1) == (seen > 1) { 1 } else { max(printed, seen) / min(printed, seen) }
}

fn listed(places: [Place; 4]) -> Text { places.map(place => "{place.x},{place.y}").join(" ") }

// The command's options for this scene.
pub fn Scene.options(self) -> Text {
  sheet = "--sheet {@sheet_width}x{@sheet_height} --printed {listed(@printed)}"
  unit = if @per == :inch { "--dpi" } else { "--px-per-mm" }
  "{sheet} --marks {listed(@seen)} {unit} {@tenths_of_pixels / 10}.{@tenths_of_pixels % 10}"
}

// The sRGB curve, from IEC 61966-2-1.
fn to_light(level: F64) -> F64 {
  if level <= 0.04045 { level / 12.92 } else { ((level + 0.055) / 1.055).pow(2.4) }
}

fn to_level(light: F64) -> F64 {
  if light <= 0.0031308 { light * 12.92 } else { 1.055 * light.pow(1 / 2.4) - 0.055 }
}

// Returns the picture's levels, from 0 to 1, given the photo's. Each of the photo's pixels counts
// by how near it is, down to nothing at a pixel away.
pub fn Scene.picture(self, photo: [F64]) -> List<F64> {
  List.filled_by(@width() * @height() * 3, i => {
    source = @source(i / 3 % @width(), i / 3 / @width()) else panic("it isn't refused")
    var light = 0.0
    for y in 0..@photo_height {
      down = 1 - (source.y.clamp(0, F64(@photo_height - 1)) - F64(y)).abs()
      if down <= 0 { continue }
      for x in 0..@photo_width {
        across = 1 - (source.x.clamp(0, F64(@photo_width - 1)) - F64(x)).abs()
        if across > 0 {
          light += across * down * to_light(photo[(y * @photo_width + x) * 3 + i % 3])
        }
      }
    }

    to_level(light)
  })
}
