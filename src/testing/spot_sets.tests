// Sets of spots for the search to choose from, on the sheet in pinhole.tests.
import random
import vectors { Vec2, vec2 }
import ../outlines { diagonals }
import ../quads { Point, Quad, per_corner }
import ../targets { Target }
import ./draws { between }
import ./pinhole { Camera, Spot, disc, sheet_middle }

// The marks, berries of their size, a larger seed packet and a smaller full stop.
pub const cluttered = pinhole.marks(8) + [
  disc(33, 42, 8),
  disc(67, 38, 8),
  disc(70, 102, 8),
  disc(32, 105, 8),
  disc(50, 70, 22),
  disc(50, 132, 4.8),
]

// A spot that's found here, with this area in pixels.
pub fn target(x: F64, y: F64, area: F64) -> Target { Target { centre: vec2(x, y), area } }

pub fn corners_of(left: F64, top: F64, right: F64, bottom: F64, area: F64) -> List<Target> {
  [(left, top), (right, top), (right, bottom), (left, bottom)].map(((x, y)) => target(x, y, area))
}

// The sheet's marks, at a pixel to the millimetre.
pub fn marks_of_area(area: F64) -> List<Target> { corners_of(10, 10, 90, 130, area) }

// A spot with this many times a mark's area on the sheet, as the camera sees it.
pub fn seen_by(camera: Camera, centre: Vec2<F64>, area_ratio: F64 = 1) -> Target {
  camera.target(Spot { centre, size: 8 * area_ratio.sqrt() })
}

// The four marks, each measured to within 4%.
pub fn marks_seen_by(camera: Camera, edit rng: random.Rng) -> List<Target> {
  pinhole.corners.map(corner => seen_by(camera, corner, between(edit rng, 0.96, 1.04)))
}

// Up to 16 spots, on the sheet or up to 8 mm off it. Some come in fours, as weights do.
pub fn strays_seen_by(camera: Camera, edit rng: random.Rng) -> List<Target> {
  var strays = List<Target>()
  for _ in 0..rng.below(5) {
    area_ratio = [1.0, between(edit rng, 0.7, 1.5), between(edit rng, 0.2, 8.2)][rng.below(3)]
    reach = vec2(57 * rng.float().sqrt(), 78 * rng.float().sqrt())
    is_four = rng.below(3) == 0
    for diagonal in diagonals {
      if is_four or rng.below(3) == 0 {
        strays.push(seen_by(camera, sheet_middle + reach.times(diagonal), area_ratio))
      }
    }
  }

  strays
}

// A spot by one of the marks, with from 0.4 to 2 times its area.
pub fn look_alike_seen_by(camera: Camera, edit rng: random.Rng) -> Target {
  reach = vec2(between(edit rng, 32, 48), between(edit rng, 51, 69))
  centre = sheet_middle + reach.times(diagonals[rng.below(4)])
  seen_by(camera, centre, between(edit rng, 0.4, 2))
}

// Four spots that are this many times as far from the sheet's middle as the marks are.
pub fn weights_seen_by(camera: Camera, spread: F64, area_ratio: F64) -> List<Target> {
  pinhole.corners.map(corner => seen_by(camera, sheet_middle.mix(corner, spread), area_ratio))
}

// Returns the spots that are at these marks.
pub fn spots_at(quad: Quad, found: [Target]) -> [Target; 4] {
  per_corner(i => {
    found.first_where(spot => Point.near(spot.centre) == quad.marks[i]) else panic("it was found")
  })
}
