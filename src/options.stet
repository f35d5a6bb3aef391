// The command line.
import cli
import ./checks { Check, Checks }
import ./flattening { Margin }
import ./grids
import ./ppm
import ./quads { Coordinate, Point }
import ./sheets { Amount, Dimensions, Resolution, Sheet }

pub type FourPoints = (Point, Point, Point, Point)

// Flattens a photographed specimen sheet to true scale. Marks go clockwise from the top left.
pub data Options {
  photo: cli.File,  // a binary PPM
  out: cli.FileOrDash,  // where to save the picture
  report_file: cli.FileOrDash?,  // where to save the report, with the picture's scale
  sheet: Dimensions,  // the sheet's size in millimetres
  inset: Coordinate?,  // how far each printed mark is from the sheet's edges
  printed: FourPoints?,  // or else where the marks are printed, in millimetres
  marks: FourPoints?,  // where the marks are in the photo, in pixels (searched for by default)
  mark_size: Amount?,  // the diameter of the marks to search for, in millimetres
  check: List<Check>,  // where a check mark is printed, and its place in the photo if you know it
  tolerance: Amount?,  // how many millimetres a check mark may be off by (0.5 by default)
  upright: Bool,  // the photo is upright, even if the sheet seems to lie on its side
  dpi: Amount?,  // the picture's pixels per inch
  px_per_mm: Amount?,  // or else its pixels per millimetre
  grid: grids.Spacing?,  // draw a grid with lines this far apart
  margin: Margin = 0,  // how far outside the photo the sheet may reach
  maxval: ppm.Maxval?,  // the picture's largest sample, if not the photo's
}
  where (inset is none) != (printed is none), "give either --inset or --printed",
    (dpi is none) != (px_per_mm is none), "give either --dpi or --px-per-mm",
    check.size <= 12, "--check may be given up to 12 times",
    tolerance is none or not check.is_empty(), "--tolerance needs --check"

pub Options is cli.Cli {
  photo as "PHOTO",
  out as "-o --out FILE",
  report_file as "--report FILE",
  sheet as "--sheet WIDTHxHEIGHT",
  inset as "--inset MM",
  printed as "--printed X,Y X,Y X,Y X,Y",
  marks as "--marks X,Y X,Y X,Y X,Y",
  mark_size as "--mark-size MM",
  check as "--check X,Y[@U,V]",
  tolerance as "--tolerance MM",
  grid as "--grid MM",
  margin as "--margin PIXELS"
}

pub fn as_array(points: FourPoints) -> [Point; 4] { [points.0, points.1, points.2, points.3] }

pub fn Options.resolution(self) -> Resolution {
  if @dpi is some(pixels) { return Resolution { pixels, per: :inch } }
  Resolution { pixels: @px_per_mm else panic("one resolution is given"), per: :millimetre }
}

pub fn Options.layout(self) -> Sheet {
  if @printed is some(points) { return Sheet.new(@sheet, as_array(points)) }
  Sheet.with_inset(@sheet, @inset else panic("one layout is given"))
}

pub fn Options.allowed_miss(self) -> Amount { @tolerance else checks.default_tolerance }

pub fn Options.needs_spots(self) -> Bool { @marks is none or @check.any(mark => mark.seen is none) }

// Whether this is the sheet's size at whichever resolution was given.
pub spec fn Options.is_size(self, header: ppm.Header) -> Bool {
  every pixels: Amount {
    every per: sheets.Unit {
      if (if per == :inch { @dpi } else { @px_per_mm }) == pixels {
        sheets.is_rounded_down(header.width, @sheet.width, Resolution { pixels, per })
          and sheets.is_rounded_down(header.height, @sheet.height, Resolution { pixels, per })
      }
    }
  }
}

pub spec fn Options.are_checks(self, given: Checks) -> Bool {
  given.marks == @check and given.tolerance == (@tolerance else 0.5) and given.size == @mark_size
}
