// Check marks: extra printed marks that take no part in the fit, and so can show that it's wrong.
import vectors { Vec2 }
import ./homographies { Homography }
import ./quads { Point }
import ./sheets { Amount, Sheet }

// Where one is printed, in millimetres, and its place in the photo.
pub data Check { printed: Point, seen: Point }

pub Check is Shown {
  fn text(self) -> Text { "{@printed}@{@seen}" }
}

pub Check is FromText {
  misfit = "has to be X,Y@U,V, such as 40,25@512.5,388"

  fn read(text: Str) -> Check? {
    (printed, seen) = text.cut('@')
    Check { printed: try Point.read(printed), seen: try Point.read(try seen) }
  }
}

// `too_near` holds the check mark, and then the other mark.
pub type LayoutError = off_sheet(Point) | too_near(Point, Point)

spec fn are_apart(a: Point, b: Point, tolerance: Amount) -> Bool {
  quads.pythagoras(a, b) > 4 * tolerance.units * tolerance.units
}

// Marks that are any nearer could pass for each other.
fn keep_apart(mark: Point, others: [Point], tolerance: Amount) {
  claim succeeds == every other in others { are_apart(mark, other, tolerance) }

  limit: i128 = 2 * tolerance.units
  for other in others {
    if quads.distance_squared(mark, other) <= limit * limit {
      fail LayoutError.too_near(mark, other)
    }
  }
}

pub spec fn is_well_laid_out(marks: [Check], tolerance: Amount, sheet: Sheet) -> Bool {
  every i, mark in marks {
    sheets.is_on_sheet(mark.printed, sheet.size)
      and (every corner in sheet.printed.marks { are_apart(mark.printed, corner, tolerance) })
      and every j in 0..i { are_apart(mark.printed, marks[j].printed, tolerance) }
  }
}

pub fn check_layout(marks: [Check], tolerance: Amount, sheet: Sheet) {
  claim succeeds == is_well_laid_out(marks, tolerance, sheet)

  places = marks.map(mark => mark.printed)
  for i, place in places {
    if not sheet.size.holds(place) { fail LayoutError.off_sheet(place) }
    keep_apart(place, sheet.printed.marks, tolerance)
    keep_apart(place, places[..i], tolerance)
  }
}

// A run's check marks, in the order that they were given.
pub data Checks { marks: List<Check>, tolerance: Amount }

// A check mark, where it's seen in the photo, and how many millimetres it misses by.
pub data Reading { printed: Point, seen: Point, miss: F64 }

pub type Fault = off_by(F64) | on_horizon
pub data Failed { printed: Point, fault: Fault }

// Returns none for a place that's on the horizon or beyond it.
fn miss_of(printed: Point, seen: Vec2<F64>, homography: Homography) -> F64? {
  distance = ((try homography.to_sheet(seen)) - printed.vector()).length()
  (distance * 1000).round() / 1000
}

// Whether the place flattens to within the tolerance of the printed one, to the nearest thousandth.
spec fn Checks.is_near(self, printed: Point, seen: Vec2<F64>, homography: Homography) -> Bool {
  homography.to_sheet(seen) is some(flattened)
    and ((flattened - printed.vector()).length() * 1000).round() / 1000 <= F64(@tolerance)
}

pub spec fn Checks.all_pass(self, homography: Homography) -> Bool {
  every mark in @marks { @is_near(mark.printed, mark.seen.vector(), homography) }
}

// Measures each check mark by this fit, and fails at the first that doesn't pass.
pub fn Checks.measure(self, homography: Homography) -> List<Reading> {
  claim succeeds == @all_pass(homography)

  var readings = List<Reading>()
  for mark in @marks {
    Check { printed, seen } = mark
    miss = miss_of(printed, seen.vector(), homography)
      else fail Failed { printed, fault: :on_horizon }
    if not (miss <= F64(@tolerance)) { fail Failed { printed, fault: :off_by(miss) } }
    readings.push(Reading { printed, seen, miss })
  }

  readings
}
