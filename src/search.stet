// Chooses the corner marks from a photo's dark targets. They're the outermost four that are all the
// same size on the sheet.
import vectors { vec2 }
import ./homographies
import ./quads { Point, Quad, per_corner }
import ./targets { Target }

// In the photo, a near mark may have this many times the area of a far one.
const max_seen_ratio = 4.0

// With the tilt undone, marks differ only by blur and by rounding to pixels.
const max_true_ratio = 1.5

// Each range of areas that's tried starts this many times higher than the last.
const area_step = 1.1

// The marks have to enclose this share of the most that any targets of a like size do. Otherwise
// they're some pattern on a sheet whose real marks weren't all found.
const min_enclosed_share = 2.0 / 3

// Toward each corner, clockwise from the top left.
const diagonals = [vec2(-1.0, -1.0), vec2(1.0, -1.0), vec2(1.0, 1.0), vec2(-1.0, 1.0)]

// The outermost target toward each corner. One target may be that for two corners.
data Outline { corners: [Target; 4] }

fn Outline.around(group: [Target]) -> Outline {
  require not group.is_empty()

  corners = per_corner(i => {
    group.max_by(target => target.centre.dot(diagonals[i])) else panic("the group isn't empty")
  })

  Outline { corners }
}

fn Outline.enclosed_area(self) -> F64 {
  [a, b, c, d] = @corners
  (c.centre - a.centre).cross(d.centre - b.centre) / 2
}

// Returns the corners, if they could be the sheet's marks.
fn Outline.as_marks(self, printed: Quad) -> Quad? {
  points = per_corner(i => Point.near(@corners[i].centre) else panic("it's in the photo"))
  seen = Quad.new(points) catch _ { return none }

  // If a mark is hidden, some other spot takes its place. That suggests a tilt which the sizes of
  // the four don't bear out.
  homography = homographies.fit(printed, seen)
  true_areas = per_corner(i => {
    @corners[i].area / homography.area_scale(printed.marks[i].vector())
  })

  if true_areas.any(a => true_areas.any(b => a > b * max_true_ratio)) { return none }
  seen
}

// Outlines the targets of each range of sizes by themselves, so that a speck or a weight beside the
// sheet doesn't hide a mark.
fn outlines_by_size(found: [Target]) -> List<Outline> {
  var outlines = List<Outline>(), least = 1.0
  while found.any(target => target.area >= least) {
    similar = found.filter(target => least <= target.area <= least * max_seen_ratio)
    if not similar.is_empty() { outlines.push(Outline.around(similar)) }
    least *= area_step
  }

  outlines
}

pub fn choose_marks(found: [Target], printed: Quad) -> Quad? {
  outlines = outlines_by_size(found).sorted_by(outline => -outline.enclosed_area())
  largest = try outlines.first()
  for outline in outlines {
    if outline.enclosed_area() < largest.enclosed_area() * min_enclosed_share { break }
    if outline.as_marks(printed) is some(marks) { return marks }
  }

  none
}
