// The tests' sheet, the spots on it, and where a camera sees them. The camera turns the sheet in
// space, and shares nothing with the fit. To get pixels too, use painter.tests.
import math { pi, tau }
import random
import vectors { Vec2, vec2 }
import extra/space
import ../quads { Quad, per_corner }
import ../sheets { Dimensions, Sheet }
import ../targets { Target }
import ./draws { between, up_to_limits }
import ./points { quad_of }

pub const sheet: Sheet = Sheet.with_inset(Dimensions { width: 100, height: 140 }, 10) catch _ {
  panic("the inset fits")
}

pub const sheet_middle = vec2(50.0, 70.0)

// Where its marks are printed.
pub const corners = per_corner(i => sheet.printed.marks[i].vector())

// A pinhole camera that's `distance` millimetres from the sheet's middle. It sees that at `middle`,
// with `scale` pixels to the millimetre. Angles are in degrees, and `direction` is the tilt's.
pub data Camera {
  tilt: F64 = 0,
  direction: F64 = 0,
  turn: F64 = 0,
  distance: F64 = 140,
  scale: F64 = 1,
  middle: Vec2<F64> = Vec2.zero(),
}

// This sees each place at the pixel that has the same numbers.
pub const life_size = Camera { middle: sheet_middle }

fn rotated(point: Vec2<F64>, degrees: F64) -> Vec2<F64> {
  point.rotate(space.direction_from_degrees(degrees))
}

pub fn Camera.see(self, on_sheet: Vec2<F64>) -> Vec2<F64> {
  flat = rotated(on_sheet - sheet_middle, @direction)
  tilted = rotated(vec2(flat.y, 0), @tilt)
  zoom = @scale * @distance / (@distance + tilted.y)
  rotated(vec2(flat.x, tilted.x), @turn - @direction) * zoom + @middle
}

// Where the sheet's marks are in the photo.
pub fn Camera.marks(self) -> Quad { quad_of(per_corner(i => @see(corners[i]))) }

// Tilted by up to 40 degrees in any direction, and turned any way round.
pub fn Camera.random(edit rng: random.Rng) -> Camera {
  Camera {
    tilt: up_to_limits(edit rng, 0, 40),
    direction: between(edit rng, 0, 360),
    turn: 45 * F64(rng.below(8)) + between(edit rng, -1, 1).powi(3) * 22.5,
    distance: up_to_limits(edit rng, 140, 400),
  }
}

pub type Degrees = Int where -25 <= it <= 25

// A way to hold the camera that leaves the sheet upright, for a test to take as its parameter.
pub data Pose { pitch: Degrees, yaw: Degrees, roll: Degrees }

// In any pose, the whole sheet is inside a square photo of this size.
pub const photo_side = 240

// A pitch and then a yaw come to one tilt, of up to 35 degrees, and a slight turn.
pub fn Pose.camera(self) -> Camera {
  (pitch, yaw) = (F64(@pitch).to_radians(), F64(@yaw).to_radians())
  Camera {
    tilt: (pitch.cos() * yaw.cos()).acos().to_degrees(),
    direction: yaw.sin().atan2(pitch.sin() * yaw.cos()).to_degrees(),
    turn: F64(@roll) + (pitch.sin() * yaw.sin()).atan2(pitch.cos() + yaw.cos()).to_degrees(),
    distance: 260,
    scale: 1.25,
    middle: vec2(0.5, 0.5) * F64(photo_side),
  }
}

// A disc, or a square of the same area that's turned by some degrees. Lengths are in millimetres.
pub data Spot { centre: Vec2<F64>, size: F64, square_turn: F64? = none }

pub fn disc(x: F64, y: F64, size: F64) -> Spot { Spot { centre: vec2(x, y), size } }

// An upright square.
pub fn square(x: F64, y: F64, side: F64) -> Spot {
  Spot { centre: vec2(x, y), size: 2 * side / pi.sqrt(), square_turn: 45 }
}

pub fn marks(size: F64) -> List<Spot> { corners.map(centre => Spot { centre, size }) }

// The corners of the spot's outline in the photo.
pub fn Camera.outline(self, spot: Spot) -> List<Vec2<F64>> {
  count = if spot.square_turn is none { 32 } else { 4 }
  radius = spot.size / 2 * (tau / F64(count) / (tau / F64(count)).sin()).sqrt()
  List.filled_by(count, i => {
    degrees = F64(i) * 360 / F64(count) + (spot.square_turn else 0)
    @see(spot.centre + rotated(vec2(radius, 0), degrees))
  })
}

pub fn edges(outline: [Vec2<F64>]) -> List<(Vec2<F64>, Vec2<F64>)> {
  List.filled_by(outline.size, i => (outline[i], outline[(i + 1) % outline.size]))
}

// The spot as a perfect search would find it.
pub fn Camera.target(self, spot: Spot) -> Target {
  area = edges(@outline(spot)).sum(((from, to)) => from.cross(to)) / 2
  Target { centre: @see(spot.centre), area }
}

// How many pixels the spot is across its narrowest way.
pub fn Camera.width(self, spot: Spot) -> F64 {
  outline = @outline(spot)
  widths = edges(outline).filter_map(((from, to)) => {
    outline.map(corner => (to - from).cross(corner - from) / (to - from).length()).max_by(it => it)
  })

  widths.min_by(it => it) else panic("it has edges")
}
