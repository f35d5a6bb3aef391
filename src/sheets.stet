// A specimen sheet, and the size of its picture. Lengths and resolutions are exact decimals, since
// in floats 4.1 mm at 30 pixels a millimetre would round down to 122 pixels.
import ./ppm { Side }
import ./quads { Coordinate, Millionths, Point, Quad }

// A length in millimetres, or a number of pixels.
pub type Amount = Millionths where 0 < it <= 10_000_000_000

pub data Dimensions { width: Amount, height: Amount }

pub Dimensions is Shown {
  fn text(self) -> Text { "{@width}x{@height}" }
}

pub Dimensions is FromText {
  misfit = "has to be a width and a height in millimetres, such as 292.1x419.1"

  fn read(text: Str) -> Dimensions? {
    (width, some(height)) = text.cut('x') else return none
    Dimensions { width: try read_amount(width), height: try read_amount(height) }
  }
}

fn read_amount(text: Str) -> Amount? { Amount.of(try Millionths.read(text)) }

pub table Unit | micrometres: Int {
  millimetre   | 1000
  inch         | 25_400
}

pub data Resolution { pixels: Amount, per: Unit }

// The resolution as an exact ratio: this many pixels cover this many millimetres.
pub fn Resolution.ratio(self) -> (i128, i128) { (@pixels.units, @per.micrometres * 1000) }

pub fn Resolution.millimetres_per_pixel(self) -> F64 {
  claim 0 < result <= 3e7

  F64(@per.micrometres * 1000) / F64(@pixels.units)
}

pub table SizeError | message: Str {
  no_pixels         | "at that resolution, a side of the sheet is less than one pixel"
  too_many_pixels   | "at that resolution, a side of the sheet is over 2147483647 pixels"
}

// Whether this many pixels, laid end to end, are no longer than the length.
pub spec fn fits_in(count: Int, length: Amount, resolution: Resolution) -> Bool {
  tenths_of_millimetre = match resolution.per {
    :millimetre => 10
    :inch => 254
  }

  count * tenths_of_millimetre * 1_000_000 * 1_000_000
    <= length.units * resolution.pixels.units * 10
}

pub spec fn is_rounded_down(count: Int, length: Amount, resolution: Resolution) -> Bool {
  fits_in(count, length, resolution) and not fits_in(count + 1, length, resolution)
}

// Returns the length times the resolution, rounded down.
pub fn Resolution.pixels_in(self, length: Amount) -> Side {
  claim succeeds == (fits_in(1, length, self) and not fits_in(2_147_483_648, length, self))
  claim if succeeds { is_rounded_down(result, length, self) }

  (pixels, millimetres) = @ratio()
  count = pixels * length.units / (millimetres * 1_000_000)
  if count < 1 { fail SizeError.no_pixels }
  if count > ppm.max_side { fail SizeError.too_many_pixels }
  Int(count)
}

// The marks are in millimetres from the sheet's top left corner.
pub type Sheet { pub readonly size: Dimensions, pub readonly printed: Quad }
  claim every mark in @printed.marks { is_on_sheet(mark, @size) }

pub spec fn is_on_sheet(mark: Point, size: Dimensions) -> Bool {
  0 <= mark.x.units <= size.width.units and 0 <= mark.y.units <= size.height.units
}

pub fn Dimensions.holds(self, mark: Point) -> Bool {
  0 <= mark.x <= @width and 0 <= mark.y <= @height
}

pub type LayoutError = mark_off_sheet | inset_too_large | bad_marks(quads.Problem)

pub fn LayoutError.message(self) -> Text {
  match self {
    :mark_off_sheet => "a printed mark is off the sheet"
    :inset_too_large => "the inset has to be less than half of the sheet's width and height"
    :bad_marks(problem) => "the printed marks are refused: {problem.message}"
  }
}

pub fn Sheet.new(size: Dimensions, marks: [Point; 4]) -> Sheet {
  claim succeeds
    == ((every mark in marks { is_on_sheet(mark, size) })
      and quads.is_acceptable(marks[0], marks[1], marks[2], marks[3]))
  claim if succeeds { result.size == size and result.printed.marks == marks }

  if not marks.all(mark => size.holds(mark)) { fail LayoutError.mark_off_sheet }

  printed = Quad.new(marks) catch problem { fail LayoutError.bad_marks(problem) }
  Sheet { size, printed }
}

// A sheet whose marks are each this many millimetres in from the two nearest edges.
pub fn Sheet.with_inset(size: Dimensions, inset: Coordinate) -> Sheet {
  spec across = size.width.units - 2 * inset.units
  spec down = size.height.units - 2 * inset.units

  // An inset is refused only if it's negative, or leaves the marks no room or nearly in a line.
  claim succeeds
    == (inset >= 0
      and across > 0
      and down > 0
      and 100 * across * down >= across * across + down * down)
  claim if succeeds {
    [top_left, top_right, bottom_right, bottom_left] = result.printed.marks
    result.size == size
      and every mark in [top_left, top_right] { mark.y == inset }
      and every mark in [top_left, bottom_left] { mark.x == inset }
      and every mark in [top_right, bottom_right] { size.width - mark.x == inset }
      and every mark in [bottom_left, bottom_right] { size.height - mark.y == inset }
  }

  if inset < 0 { fail LayoutError.mark_off_sheet }
  if inset * 2 >= min(size.width, size.height) { fail LayoutError.inset_too_large }
  right = size.width - inset
  bottom = size.height - inset
  Sheet.new(size, [
    Point { x: inset, y: inset },
    Point { x: right, y: inset },
    Point { x: right, y: bottom },
    Point { x: inset, y: bottom },
  ])
}
