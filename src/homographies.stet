// The perspective map from millimetres on a sheet to pixels in its photo.
import vectors { Vec2, Vec3, vec2, vec3 }
import extra/space { Mat3 }
import ./quads { Point, Quad, Turns, per_corner }

// The matrix works on offsets from the first mark, which keeps it well conditioned. Its third
// coordinate is a point's depth in front of the camera, as a multiple of that mark's.
pub type Homography { matrix: Matrix, sheet_origin: Origin, photo_origin: Origin }

// No accepted marks come near these limits. They let a proof rule out overflow and NaN.
type Matrix = Mat3<F64> where is_moderate(it.x) and is_moderate(it.y) and is_moderate(it.z)
type Origin = Vec2<F64> where it.x.abs() <= 1e11 and it.y.abs() <= 1e11

fn is_moderate(column: Vec3<F64>) -> Bool {
  column.x.abs() <= 1e30 and column.y.abs() <= 1e30 and column.z.abs() <= 1e30
}

// Returns the matrix that takes the unit square's corners to the marks' offsets from the first.
fn from_unit_square(marks: [Point; 4]) -> Mat3<F64> {
  [_, across, opposite, down] = per_corner(i => marks[0].vector_to(marks[i]))

  // These depths put the square's last corner on the opposite mark. They come from Cramer's rule,
  // whose divisor isn't 0 because no three marks are in a line.
  divisor = (across - opposite).cross(down - opposite)
  across_depth = down.cross(opposite) / divisor
  down_depth = opposite.cross(across) / divisor
  origin = vec3(0.0, 0.0, 1.0)
  Mat3 {
    x: Vec3.of(across, 1) * across_depth - origin,
    y: Vec3.of(down, 1) * down_depth - origin,
    z: origin,
  }
}

// Returns the one homography that takes each printed mark to where it's seen in the photo.
pub fn fit(printed: Quad, seen: Quad, turns: Turns = 0) -> Homography {
  places = seen.turned(turns)
  to_unit_square =
    from_unit_square(printed.marks).inverse() else panic("no three marks are in a line")
  Homography {
    matrix: from_unit_square(places).times(to_unit_square),
    sheet_origin: printed.marks[0].vector(),
    photo_origin: places[0].vector(),
  }
}

fn Homography.depth(self, on_sheet: Vec2<F64>) -> F64 {
  @matrix.apply(Vec3.of(on_sheet - @sheet_origin, 1)).z
}

// Rounding can leave a spot that's exactly at infinity with a depth just over 0, so any depth under
// this counts as 0. The marks themselves are never under 1e-8, since no three are nearly in a line.
const min_depth = 1e-9

// Returns where a spot on the sheet is in the photo, or none if it's sent to infinity or beyond.
pub fn Homography.to_photo(self, on_sheet: Vec2<F64>) -> Vec2<F64>? {
  claim if is_in_reach(on_sheet) { (result is not none) == @is_in_view(on_sheet) }
  claim if is_in_reach(on_sheet) and result is some(seen) {
    seen.x.abs() <= 1e59 and seen.y.abs() <= 1e59
  }

  // A spot behind the camera has passed through infinity. `project` would bring it back from the
  // other side, where it could land inside the photo.
  if @depth(on_sheet) < min_depth { return none }
  (try @matrix.project(on_sheet - @sheet_origin)) + @photo_origin
}

// Returns which spot on the sheet a place in the photo shows, or none if it's on the horizon or
// beyond it.
pub fn Homography.to_sheet(self, in_photo: Vec2<F64>) -> Vec2<F64>? {
  // This is Cramer's rule, which has an answer even for a matrix that `inverse` would give up on.
  Mat3 { x, y, z } = @matrix
  seen = Vec3.of(in_photo - @photo_origin, 1)
  weight = seen.dot(x.cross(y))

  // The spot's depth is the determinant over that. As at the other extreme, rounding needs room.
  if weight <= @matrix.determinant().abs() * min_depth { return none }
  vec2(seen.dot(y.cross(z)), seen.dot(z.cross(x))) / weight + @sheet_origin
}

// Every pixel of the largest picture, at the lowest resolution, is in reach.
pub spec fn is_in_reach(on_sheet: Vec2<F64>) -> Bool {
  on_sheet.x.abs() <= 1e17 and on_sheet.y.abs() <= 1e17
}

pub spec fn Homography.is_in_view(self, on_sheet: Vec2<F64>) -> Bool { @depth(on_sheet) >= 1e-9 }

// If an upright rectangle's corners are in view, so is all of it. That holds in floats too, since
// rounding never puts two numbers in the opposite order.
pub proof fn in_view_between(
  homography: Homography,
  low: Vec2<F64>,
  high: Vec2<F64>,
  spot: Vec2<F64>,
) {
  require is_in_reach(low), is_in_reach(high)
  require low.x <= spot.x <= high.x, low.y <= spot.y <= high.y
  require homography.is_in_view(low), homography.is_in_view(vec2(high.x, low.y))
  require homography.is_in_view(vec2(low.x, high.y)), homography.is_in_view(high)
  claim homography.is_in_view(spot)

  x = if homography.matrix.x.z >= 0 { low.x } else { high.x }
  y = if homography.matrix.y.z >= 0 { low.y } else { high.y }
  prove homography.depth(vec2(x, y)) <= homography.depth(vec2(spot.x, y))
  prove homography.depth(vec2(spot.x, y)) <= homography.depth(spot)
}

// Returns how many pixels each printed mark lands from where it was seen.
pub fn Homography.reprojection_errors(
  self,
  printed: Quad,
  seen: Quad,
  turns: Turns = 0,
) -> [F64; 4] {
  per_corner(i => {
    landed = @to_photo(printed.marks[i].vector()) else panic("marks are in front of the camera")
    (landed - seen.turned(turns)[i].vector()).length()
  })
}

// Returns how many of the photo's pixels a square millimetre covers, at a spot that's in view.
pub fn Homography.area_scale(self, on_sheet: Vec2<F64>) -> F64 {
  @matrix.determinant() / @depth(on_sheet).powi(3)
}
