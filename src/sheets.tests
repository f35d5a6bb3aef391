fn per_millimetre(pixels: Amount) -> Resolution { Resolution { pixels, per: :millimetre } }
fn per_inch(pixels: Amount) -> Resolution { Resolution { pixels, per: :inch } }

test "a side is the length times the resolution, rounded down" {
  expect per_millimetre(10).pixels_in(290) == 2900
  expect per_millimetre(2.5).pixels_in(3) == 7
  expect per_inch(300).pixels_in(420) == 4960
}

test "a whole number of pixels loses none to rounding" {
  expect per_millimetre(30).pixels_in(4.1) == 123
  expect per_inch(600).pixels_in(419.1) == 9900
  expect per_inch(600).pixels_in(419.099999) == 9899
}

test "a side of no pixels, or of more than a PPM holds, is refused" {
  expect per_millimetre(0.1).pixels_in(10) == 1
  expect per_millimetre(0.1).pixels_in(9.999999) fails :no_pixels
  expect per_millimetre(1).pixels_in(2_147_483_647.5) == 2_147_483_647
  expect per_millimetre(10_000_000_000).pixels_in(10_000_000_000) fails :too_many_pixels
}

expect per_inch(254).millimetres_per_pixel().is_near(0.1, 1e-15)

const size = Dimensions { width: 290, height: 420 }

fn at(x: Coordinate, y: Coordinate) -> Point { Point { x, y } }

test "an inset puts a mark near each corner" {
  expect Sheet.with_inset(size, 10).printed.marks
    == [at(10, 10), at(280, 10), at(280, 410), at(10, 410)]
  expect Sheet.with_inset(size, 0).printed.marks[2] == at(290, 420)
  expect Sheet.with_inset(size, -1) fails :mark_off_sheet
  expect Sheet.with_inset(size, each(145, 280)) fails :inset_too_large
}

test "printed marks have to be on the sheet, and in order" {
  expect Sheet.new(size, [at(0, 0), at(291, 0), at(290, 420), at(0, 420)]) fails :mark_off_sheet
  expect Sheet.new(size, [at(0, 0), at(0, 420), at(290, 420), at(290, 0)]) fails :bad_marks(
    :anticlockwise
  )
}

test "a printed mark may be on any edge, and not a millionth past it" {
  corners = [at(0, 0), at(290, 0), at(290, 420), at(0, 420)]
  expect Sheet.new(size, corners).printed.marks == corners

  (corner, moved) = each(
    (0, at(-0.000001, 0)),
    (1, at(290, -0.000001)),
    (2, at(290.000001, 420)),
    (3, at(0, 420.000001)),
  )
  var marks = copy corners
  marks[corner] = moved
  expect Sheet.new(size, marks) fails :mark_off_sheet
}

test "an inset that leaves the marks nearly in a line is refused" {
  expect Sheet.with_inset(size, 144.3) succeeds
  expect Sheet.with_inset(size, 144.4) fails :bad_marks(:nearly_in_line)
}
