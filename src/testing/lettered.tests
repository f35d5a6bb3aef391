// A sheet whose paper has letters on it, so that a command's picture shows which way up it is.
import vectors { vec2 }
import ./painter { Shot }
import ./pinhole { Camera, Spot, disc }
import ./tool { write_photo }

pub const three_marks: List<Spot> = [disc(8, 8, 8), disc(92, 8, 8), disc(92, 122, 8)]
pub const four_marks = three_marks + [disc(8, 122, 8)]

pub const magnets: List<Spot> = [
  disc(18, 18, 10),
  disc(82, 18, 10),
  disc(82, 112, 10),
  disc(18, 112, 10),
]

// Where the four marks are seen.
pub const by_hand = "--marks 7.5,7.5 91.5,7.5 91.5,121.5 7.5,121.5"

pub const lettered_sheet = "lettered --sheet 100x130 --inset 8 --px-per-mm 0.5 --margin 40"

// At this resolution, each pixel shows one of the paper's letters.
pub const letter_per_pixel = "lettered --sheet 100x130 --inset 8 --px-per-mm 0.04"

pub const letters = "P6\n4 5\n255\nggghhhiiijjjkkklllmmmnnnooopppqqqrrrssstttuuuvvvwwwxxxyyyzzz"

// Paints spots on a 100 by 130 mm sheet, at a pixel to the millimetre, so that 8,8 is seen at
// 7.5,7.5. The paper has a letter for each 25 mm square, from g to z, and the whole photo is then
// given these quarter turns clockwise.
pub fn write_lettered(spots: [Spot], turns: Int = 0) {
  (width, height) = if turns % 2 == 0 { (100, 130) } else { (130, 100) }
  middle = [vec2(49.5, 69.5), vec2(59.5, 49.5), vec2(49.5, 59.5), vec2(69.5, 49.5)][turns]
  shot = Shot {
    camera: Camera { turn: 90 * F64(turns), middle },
    width,
    height,
    has_hard_edges: true,
  }

  write_photo("lettered", shot.photo_over(spots, (u, v) => {
    (x, y) = [(u, v), (v, 129 - u), (99 - u, 129 - v), (99 - v, u)][turns]
    [u8('g' + min(y / 25, 4) * 4 + x / 25); 3]
  }))
}
