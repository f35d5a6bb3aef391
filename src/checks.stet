// Check marks: extra printed marks that take no part in the fit, and so can show that it's wrong.
//
// Whether they pass by a fit can be asked in two ways. `verify_thoroughly` looks at every spot, and
// says by how much each mark misses. `verify_quickly` looks only near where each should be, and
// gives just the answer. The search asks it of a great many fits.
import math { pi }
import vectors { Vec2, vec2 }
import ./homographies { Homography }
import ./quads { Point, Quad }
import ./sheets { Amount, Sheet }
import ./targets { Target, has_size }

// Where one is printed, in millimetres, and its place in the photo unless that's searched for.
pub data Check { printed: Point, seen: Point? }

pub Check is Shown {
  fn text(self) -> Text {
    if @seen is some(place) { "{@printed}@{place}" } else { "{@printed}" }
  }
}

pub Check is FromText {
  misfit = "has to be X,Y or X,Y@U,V, such as 40,25 or 40,25@512.5,388"

  fn read(text: Str) -> Check? {
    (on_sheet, in_photo) = text.cut('@')
    printed = try Point.read(on_sheet)
    place = in_photo else return Check { printed, seen: none }
    Check { printed, seen: try Point.read(place) }
  }
}

// How many millimetres a check mark may miss by, unless the user says otherwise.
pub const default_tolerance: Amount = 0.5

// `too_near` holds the check mark, and then the other mark.
pub type LayoutError = off_sheet(Point) | too_near(Point, Point)

spec fn are_apart(a: Point, b: Point, tolerance: Amount) -> Bool {
  quads.pythagoras(a, b) > 4 * tolerance.units * tolerance.units
}

// Marks that are any nearer could pass for each other.
fn keep_apart(mark: Point, others: [Point], tolerance: Amount) {
  claim succeeds == every other in others { are_apart(mark, other, tolerance) }

  limit: i128 = 2 * tolerance.units
  for other in others {
    if quads.distance_squared(mark, other) <= limit * limit {
      fail LayoutError.too_near(mark, other)
    }
  }
}

pub spec fn is_well_laid_out(marks: [Check], tolerance: Amount, sheet: Sheet) -> Bool {
  every i, mark in marks {
    sheets.is_on_sheet(mark.printed, sheet.size)
      and (every corner in sheet.printed.marks { are_apart(mark.printed, corner, tolerance) })
      and every j in 0..i { are_apart(mark.printed, marks[j].printed, tolerance) }
  }
}

pub fn validate_layout(marks: [Check], tolerance: Amount, sheet: Sheet) {
  claim succeeds == is_well_laid_out(marks, tolerance, sheet)

  places = marks.map(mark => mark.printed)
  for i, place in places {
    if not sheet.size.holds(place) { fail LayoutError.off_sheet(place) }
    keep_apart(place, sheet.printed.marks, tolerance)
    keep_apart(place, places[..i], tolerance)
  }
}

// A run's check marks, in the order that they were given, and the spots that they're searched for
// among, from the top of the photo down. `size` is their diameter in millimetres, if it's known.
pub type Checks {
  pub readonly marks: List<Check>,
  pub readonly tolerance: Amount,
  pub readonly size: Amount?,
  spots: List<Target>,
}

pub fn Checks.new(marks: [Check], tolerance: Amount, size: Amount?, spots: [Target]) -> Checks {
  Checks { marks, tolerance, size, spots: spots.sorted_by(spot => spot.centre.y) }
}

// With no marks to judge, the tolerance is never used.
pub const no_checks = Checks.new([], default_tolerance, none, [])

// A check mark, where it's seen in the photo, and how many millimetres it misses by.
pub data Measurement { printed: Point, seen: Point, miss: F64 }

pub type Fault = off_by(F64) | on_horizon | no_spot
pub data Failed { printed: Point, fault: Fault }

fn miss_of(printed: Point, flattened: Vec2<F64>) -> F64 {
  ((flattened - printed.vector()).length() * 1000).round() / 1000
}

fn Checks.tolerates(self, miss: F64) -> Bool { miss <= F64(@tolerance) }

// A corner that's given by hand is somewhere on its spot, and seldom at the very centre.
fn is_corner(spot: Target, corners: Quad) -> Bool {
  corners.marks.any(corner => pi * (corner.vector() - spot.centre).length_squared() <= spot.area)
}

// Returns where a spot is on the sheet, or none if it can't be a check mark.
fn Checks.flatten(self, spot: Target, corners: Quad, homography: Homography) -> Vec2<F64>? {
  flattened = try homography.to_sheet(spot.centre)
  if is_corner(spot, corners) { return none }
  if @size is some(size) and not has_size(spot.area / homography.area_scale(flattened), size) {
    return none
  }

  flattened
}

// Whether the place flattens to within the tolerance of the printed one, to the nearest thousandth.
spec fn Checks.is_near(self, printed: Point, seen: Vec2<F64>, homography: Homography) -> Bool {
  homography.to_sheet(seen) is some(flattened)
    and ((flattened - printed.vector()).length() * 1000).round() / 1000 <= F64(@tolerance)
}

// Whether the spot isn't a corner, and is within a tenth of any size that's given, once it's flat.
spec fn Checks.counts(self, spot: Target, corners: Quad, homography: Homography) -> Bool {
  not is_corner(spot, corners)
    and homography.to_sheet(spot.centre) is some(flattened)
    and if @size is some(size) {
      area = spot.area / homography.area_scale(flattened)
      0.9 * F64(size) <= 2 * (area / pi).sqrt() <= 1.1 * F64(size)
    }
}

spec fn Checks.passes(self, mark: Check, corners: Quad, homography: Homography) -> Bool {
  if mark.seen is some(place) { return @is_near(mark.printed, place.vector(), homography) }
  any spot in @spots {
    @counts(spot, corners, homography) and @is_near(mark.printed, spot.centre, homography)
  }
}

pub spec fn Checks.all_pass(self, corners: Quad, homography: Homography) -> Bool {
  every mark in @marks { @passes(mark, corners, homography) }
}

// Measures the mark by its place, if that's given, and otherwise by the spot that misses least.
fn Checks.measure_one_thoroughly(
  self,
  mark: Check,
  corners: Quad,
  homography: Homography,
) -> Measurement {
  claim (succeeds and result.miss <= F64(@tolerance)) == @passes(mark, corners, homography)

  printed = mark.printed
  if mark.seen is some(seen) {
    flattened = homography.to_sheet(seen.vector()) else fail Fault.on_horizon
    return Measurement { printed, seen, miss: miss_of(printed, flattened) }
  }

  misses = @spots.filter_map(spot => {
    (spot.centre, miss_of(printed, try @flatten(spot, corners, homography)))
  })

  (centre, miss) = misses.min_by(it => it.1) else fail Fault.no_spot
  Measurement { printed, seen: Point.near(centre) else panic("it's in the photo"), miss }
}

// Measures each check mark by the fit to these corners, and fails at the first that doesn't pass.
pub fn Checks.verify_thoroughly(self, corners: Quad, homography: Homography) -> List<Measurement> {
  claim succeeds == @all_pass(corners, homography)

  var measurements = List<Measurement>()
  for mark in @marks {
    printed = mark.printed
    measured = @measure_one_thoroughly(mark, corners, homography) catch fault {
      fail Failed { printed, fault }
    }

    if not @tolerates(measured.miss) { fail Failed { printed, fault: :off_by(measured.miss) } }
    measurements.push(measured)
  }

  measurements
}

// Returns the corners of an upright box in the photo that holds every place that could pass.
fn Checks.box_around(self, printed: Point, homography: Homography) -> (Vec2<F64>, Vec2<F64>) {
  far = vec2(F64.infinity(), F64.infinity())
  reach = F64(@tolerance) + 0.001  // A miss that's just over the tolerance may round down to it.
  var low = far, high = -far
  for x in [-reach, reach] {
    for y in [-reach, reach] {
      corner = homography.to_photo(printed.vector() + vec2(x, y)) else return (-far, far)
      low = low.min(corner)
      high = high.max(corner)
    }
  }

  (low, high)
}

fn Checks.verify_one_quickly(self, mark: Check, corners: Quad, homography: Homography) -> Bool {
  claim if result { @passes(mark, corners, homography) }

  if mark.seen is some(seen) {
    flattened = homography.to_sheet(seen.vector()) else return false
    return @tolerates(miss_of(mark.printed, flattened))
  }

  (low, high) = @box_around(mark.printed, homography)
  for spot in @spots[@spots.partition_point(it => it.centre.y < low.y)..] {
    if spot.centre.y > high.y { break }
    if not (low.x <= spot.centre.x <= high.x) { continue }
    flattened = @flatten(spot, corners, homography) else continue
    if @tolerates(miss_of(mark.printed, flattened)) { return true }
  }

  false
}

// Whether `verify_thoroughly` would succeed.
pub fn Checks.verify_quickly(self, corners: Quad, homography: Homography) -> Bool {
  claim if result { @all_pass(corners, homography) }

  @marks.all(mark => @verify_one_quickly(mark, corners, homography))
}
