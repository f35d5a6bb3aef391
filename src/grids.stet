// The millimetre grid. Its lines are a pixel wide, and are measured from the sheet's top left.
import shading { Rgb, srgb }
import ./sheets { Resolution }

// The millimetres from one line to the next.
pub type Spacing = Int where 1 <= it <= 10_000_000_000

// A blue that shows on both paper and dried plants.
const ink = srgb(0x0064e6)

// Every tenth line is bold.
table Line | opacity: F32 {
  absent   | 0
  fine     | 0.45
  bold     | 0.9
}

// Whether a row or a column of pixels has a whole multiple of `millimetres` in it. A multiple
// that's on the border between two belongs to the later one.
fn has_multiple(index: Size, millimetres: Int, resolution: Resolution) -> Bool {
  require 1 <= millimetres <= 100_000_000_000

  // In these units, a pixel is `pixel` long and a millimetre is `millimetre` long.
  (millimetre, pixel) = resolution.ratio()
  to_next_multiple = (-pixel * index).floor_mod(millimetre * millimetres)
  to_next_multiple < pixel
}

fn line_at(index: Size, spacing: Spacing, resolution: Resolution) -> Line {
  if not has_multiple(index, spacing, resolution) { return :absent }
  if has_multiple(index, spacing * 10, resolution) { :bold } else { :fine }
}

// Returns a pixel's light with the grid drawn over it.
pub fn overlay(light: Rgb, x: Size, y: Size, spacing: Spacing, resolution: Resolution) -> Rgb {
  opacity = max(line_at(x, spacing, resolution).opacity, line_at(y, spacing, resolution).opacity)
  light.mix(ink, opacity)
}
