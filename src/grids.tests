import ./quads

type Tenths = Int where 1 <= it <= 3000
type SmallSpacing = Int where 1 <= it <= 12

test "each grid line is in the pixel that its millimetre falls in" (
  tenths: Tenths,
  per: sheets.Unit,
  spacing: SmallSpacing,
) {
  var expected = List.filled(400, Line.absent)
  for line in 0..Int.max_value() {
    index = line * spacing * tenths / (if per == :inch { 254 } else { 10 })
    if index >= expected.size { break }
    if expected[index] != :bold {
      expected[index] = if line % 10 == 0 { :bold } else { :fine }
    }
  }

  resolution = Resolution { pixels: quads.Millionths.units(tenths * 100_000), per }
  expect List.filled_by(400, index => line_at(index, spacing, resolution)) == expected
}

test "grid lines run both ways, and leave the pixels between them alone" {
  resolution = Resolution { pixels: 4, per: :millimetre }
  paper = srgb(0xf0e8d8)
  expect overlay(paper, 5, 7, 1, resolution) == paper
  expect overlay(paper, 4, each(7, 8), 1, resolution) == paper.mix(ink, 0.45)
  expect overlay(paper, each(4, 5), 40, 1, resolution) == paper.mix(ink, 0.9)
}

test "the widest grid at the finest resolution doesn't overflow" {
  resolution = Resolution { pixels: 10_000_000_000, per: :inch }
  expect line_at(0, 10_000_000_000, resolution) == :bold
  expect line_at(2_147_483_646, 10_000_000_000, resolution) == :absent
}
