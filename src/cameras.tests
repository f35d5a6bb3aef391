// A pinhole camera for the tests. It turns the sheet in space, and shares nothing with the fit.
import vectors { Vec2, vec2 }
import ./photos { Photo }
import ./quads { Quad, per_corner }
import ./sheets { Dimensions, Sheet }
import ./testing/painter { painted }
import ./testing/points { quad_of }

// The sheet that it looks at.
pub const sheet: Sheet = Sheet.with_inset(Dimensions { width: 60, height: 80 }, 6) catch _ {
  panic("the inset fits")
}

pub type Degrees = Int where -25 <= it <= 25
pub data Camera { pitch: Degrees, yaw: Degrees, roll: Degrees }

// The whole sheet is inside a square photo of this size, however the camera is turned.
pub const photo_side = 240

fn turned(a: F64, b: F64, degrees: Degrees) -> (F64, F64) {
  angle = F64(degrees).to_radians()
  (a * angle.cos() - b * angle.sin(), a * angle.sin() + b * angle.cos())
}

pub fn Camera.see(self, on_sheet: Vec2<F64>) -> Vec2<F64> {
  (y, pitched_z) = turned(on_sheet.y - 40, 0, @pitch)
  (x, z) = turned(on_sheet.x - 30, pitched_z, @yaw)
  (right, down) = turned(x, y, @roll)
  vec2(right, down) * (300 / (150 + z)) + vec2(0.5, 0.5) * F64(photo_side)
}

pub fn Camera.marks(self) -> Quad {
  quad_of(per_corner(i => @see(sheet.printed.marks[i].vector())))
}

// A photo of the sheet on a dark table, with a disc of ink at each of these centres and radii.
pub fn Camera.shoot(self, discs: [(Vec2<F64>, F64)]) -> Photo {
  var levels = List.filled(photo_side * photo_side, u8(50))
  for row in 0..80 * 4 {
    for column in 0..60 * 4 {
      spot = vec2(F64(column) + 0.5, F64(row) + 0.5) / 4
      is_inked = discs.any(((centre, radius)) => (spot - centre).length() < radius)
      at = @see(spot).map(it => it.round())
      index = (at.y * F64(photo_side) + at.x).to_int() else panic("it's in view")
      levels[index] = if is_inked { 25 } else { u8(240 - row / 5) }
    }
  }

  painted(photo_side, photo_side, (x, y) => [levels[y * photo_side + x]; 3])
}
