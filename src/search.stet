// Chooses the corner marks from a photo's dark targets. They're the outermost four that are all the
// same size on the sheet, unless another four could just as well be the marks.
import math { pi }
import vectors { vec2 }
import ./homographies
import ./quads { Point, Quad, per_corner }
import ./sheets { Amount }
import ./targets { Target }

// In the photo, a near mark may have this many times the area of a far one.
const max_seen_ratio = 4.0

// With the tilt undone, marks differ only by blur and by rounding to pixels.
const max_true_ratio = 1.5

// Each range of areas that's tried starts this many times higher than the last.
const area_step = 1.1

// The marks have to enclose this share of the most that any targets of a like size do. Otherwise
// they're some pattern on a sheet whose real marks weren't all found.
const min_enclosed_share = 2.0 / 3

// Sizes on the sheet that are within this ratio are a good match, and none is better than another.
const good_true_ratio = 1.1

// A rival has to enclose this share of what the outermost four do. Any smaller, and it's some
// pattern on the sheet, such as a colour chart.
const min_rival_share = 0.5

// Rivals are made from this many of the targets nearest each corner, which bounds the work.
const rivals_per_corner = 20

// Toward each corner, clockwise from the top left.
const diagonals = [vec2(-1.0, -1.0), vec2(1.0, -1.0), vec2(1.0, 1.0), vec2(-1.0, 1.0)]

// The outermost target toward each corner. One target may be that for two corners.
data Outline { corners: [Target; 4] }

fn Outline.around(group: [Target]) -> Outline {
  require not group.is_empty()

  corners = per_corner(i => {
    group.max_by(target => target.centre.dot(diagonals[i])) else panic("the group isn't empty")
  })

  Outline { corners }
}

fn Outline.enclosed_area(self) -> F64 {
  [a, b, c, d] = @corners
  (c.centre - a.centre).cross(d.centre - b.centre) / 2
}

// Four targets that could be the marks. `true_ratio` is the largest one's area on the sheet over
// the smallest one's.
data Candidate { outline: Outline, marks: Quad, true_ratio: F64 }

fn Outline.as_candidate(self, printed: Quad) -> Candidate? {
  points = per_corner(i => Point.near(@corners[i].centre) else panic("it's in the photo"))
  marks = Quad.new(points) catch _ { return none }

  // If a mark is hidden, some other spot takes its place. Unless it's near the mark, that suggests
  // a tilt which the sizes of the four don't bear out.
  homography = homographies.fit(printed, marks)
  [a, b, c, d] = per_corner(i => {
    @corners[i].area / homography.area_scale(printed.marks[i].vector())
  })

  true_ratio = max(max(a, b), max(c, d)) / min(min(a, b), min(c, d))
  if true_ratio > max_true_ratio { return none }
  Candidate { outline: self, marks, true_ratio }
}

// Outlines the targets of each range of sizes by themselves, so that a speck or a weight beside the
// sheet doesn't hide a mark.
fn outlines_by_size(found: [Target]) -> List<Outline> {
  var outlines = List<Outline>(), least = 1.0
  while found.any(target => target.area >= least) {
    similar = found.filter(target => least <= target.area <= least * max_seen_ratio)
    if not similar.is_empty() { outlines.push(Outline.around(similar)) }
    least *= area_step
  }

  outlines
}

fn outermost(found: [Target], printed: Quad) -> Candidate? {
  outlines = outlines_by_size(found).sorted_by(outline => -outline.enclosed_area())
  largest = try outlines.first()
  for outline in outlines {
    if outline.enclosed_area() < largest.enclosed_area() * min_enclosed_share { break }
    if outline.as_candidate(printed) is some(candidate) { return candidate }
  }

  none
}

// Returns the best other four, if their sizes match well, or at least as well as this one's do.
fn Candidate.rival(self, found: [Target], printed: Quad) -> Candidate? {
  [top_left, top_right, bottom_right, bottom_left] = per_corner(i => {
    var nearest = found.sorted_by(target => (target.centre - @outline.corners[i].centre).length())
    nearest.truncate(rivals_per_corner)
    nearest
  })

  var rivals = List<Candidate>()
  for a in top_left {
    for b in top_right {
      for c in bottom_right {
        for d in bottom_left {
          outline = Outline { corners: [a, b, c, d] }
          if outline.enclosed_area() < @outline.enclosed_area() * min_rival_share { continue }
          other = outline.as_candidate(printed) else continue
          if other.marks != @marks and other.true_ratio <= max(@true_ratio, good_true_ratio) {
            rivals.push(other)
          }
        }
      }
    }
  }

  rivals.min_by(other => other.true_ratio)
}

pub type Doubt = not_found | either(Quad, Quad)

// Whether the spot is the mark in that corner, and has the area of a disc that's within a tenth of
// this many millimetres across, once these marks have flattened it.
spec fn is_mark_of_size(
  spot: Target,
  corner: Int,
  marks: Quad,
  printed: Quad,
  size: Amount,
) -> Bool {
  scale = homographies.fit(printed, marks).area_scale(printed.marks[corner].vector())
  Point.near(spot.centre) == marks.marks[corner]
    and 0.9 * F64(size) <= 2 * (spot.area / scale / pi).sqrt() <= 1.1 * F64(size)
}

spec fn are_of_size(marks: Quad, found: [Target], printed: Quad, size: Amount?) -> Bool {
  if size is some(given) {
    every corner in 0..4 {
      any spot in found { is_mark_of_size(spot, corner, marks, printed, given) }
    }
  }
}

// `size` is the marks' diameter in millimetres, if it's known.
pub fn choose_marks(found: [Target], printed: Quad, size: Amount? = none) -> Quad {
  // Spots of another size are never chosen, and are never a rival.
  claim if succeeds { are_of_size(result, found, printed, size) }
  claim if fails Doubt.either(one, other) {
    are_of_size(one, found, printed, size) and are_of_size(other, found, printed, size)
  }

  chosen = outermost(found, printed) else fail Doubt.not_found
  if chosen.rival(found, printed) is some(rival) { fail Doubt.either(chosen.marks, rival.marks) }
  chosen.marks
}
