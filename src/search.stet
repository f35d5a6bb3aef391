// Chooses the corner marks from a photo's dark targets. They're the outermost four that are all the
// same size on the sheet.
import arrays
import vectors { vec2 }
import ./homographies
import ./quads { Point, Quad }
import ./targets { Target }

// In the photo, a near mark may have this many times the area of a far one.
const max_seen_ratio = 4.0

// With the tilt undone, marks differ only by blur and by rounding to pixels.
const max_true_ratio = 1.5

// Each range of areas that's tried starts this many times higher than the last.
const area_step = 1.1

// Toward each corner, clockwise from the top left.
const diagonals = [vec2(-1.0, -1.0), vec2(1.0, -1.0), vec2(1.0, 1.0), vec2(-1.0, 1.0)]

// Returns the outermost targets, if they could be the sheet's marks.
fn propose(candidates: [Target], printed: Quad) -> Quad? {
  if candidates.is_empty() { return none }
  corners = arrays.map(diagonals, diagonal => {
    copy candidates.max_by(target => target.centre.dot(diagonal)) else panic("there's a candidate")
  })

  points = arrays.map(corners, corner => Point.near(corner.centre) else panic("it's in the photo"))
  seen = Quad.new(points) catch _ { return none }

  // If a mark is hidden, some other spot takes its place. That suggests a tilt which the sizes of
  // the four don't bear out.
  homography = homographies.fit(printed, seen)
  true_areas = arrays.map([0, 1, 2, 3], i => {
    corners[i].area / homography.area_scale(printed.marks[i].vector())
  })

  if true_areas.any(a => true_areas.any(b => a > b * max_true_ratio)) { return none }
  seen
}

fn enclosed_area(quad: Quad) -> F64 {
  [a, b, c, d] = quad.marks
  a.vector_to(c).cross(b.vector_to(d)) / 2
}

// Tries the targets of each range of sizes by themselves, so that a speck or a weight beside the
// sheet doesn't hide a mark.
pub fn choose_marks(found: [Target], printed: Quad) -> Quad? {
  var proposals = List<Quad>(), least = 1.0
  while found.any(target => target.area >= least) {
    similar = found.filter(target => least <= target.area <= least * max_seen_ratio)
    if propose(similar, printed) is some(quad) { proposals.push(quad) }
    least *= area_step
  }

  proposals.max_by(enclosed_area)
}
