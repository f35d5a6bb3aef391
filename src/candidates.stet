// Judges whether four spots could be the marks, by their sizes and by any check marks.
import math { pi }
import ./checks { Checks }
import ./homographies { Homography }
import ./outlines { Outline }
import ./quads { Point, Quad, Turns, per_corner }
import ./sheets { Amount }
import ./targets { Target, has_size }

// With the tilt undone, marks differ only by blur and by rounding to pixels.
const max_true_ratio = 1.5

// What's known of the marks, and whether the photo is said to be upright.
pub data Wanted { printed: Quad, size: Amount?, checks: Checks, upright: Bool }

pub fn Wanted.has_checks(self) -> Bool { not @checks.marks.is_empty() }

// How many ways round the sheet is tried.
fn Wanted.way_count(self) -> Int {
  if @upright or not @has_checks() { 1 } else { 4 }
}

// Four spots that could be the marks of a sheet that has made these turns. `true_areas` are their
// areas on the sheet, in square millimetres, and `true_ratio` is the largest over the smallest.
pub data Candidate {
  outline: Outline,
  marks: Quad,
  turns: Turns,
  true_areas: [F64; 4],
  true_ratio: F64,
}

// Returns the outline from its top left corner, and its marks, or none if `--marks` would refuse
// them. Any corner may be that one, since near a turn of 45 degrees a small step changes which.
fn from_top_left(outline: Outline) -> (Outline, Quad)? {
  points = per_corner(i => Point.near(outline.corners[i].centre) else panic("it's in the photo"))
  first = quads.find_top_left(points)
  marks = Quad.new(per_corner(i => points[(first + i) % 4])) catch _ { return none }
  (Outline { corners: per_corner(i => outline.corners[(first + i) % 4]) }, marks)
}

fn Wanted.true_areas(self, outline: Outline, turns: Turns, homography: Homography) -> [F64; 4] {
  per_corner(i => {
    outline.corners[(i + turns) % 4].area / homography.area_scale(@printed.marks[i].vector())
  })
}

fn largest_over_smallest(areas: [F64; 4]) -> F64 {
  [a, b, c, d] = areas
  max(max(a, b), max(c, d)) / min(min(a, b), min(c, d))
}

// Returns none if the spots' sizes or the check marks rule out this way round.
fn Wanted.try_way(self, outline: Outline, marks: Quad, turns: Turns) -> Candidate? {
  homography = homographies.fit(@printed, marks, turns)

  // If a mark is hidden, some other spot takes its place. Unless it's near the mark, that suggests
  // a tilt which the sizes of the four don't bear out.
  true_areas = @true_areas(outline, turns, homography)
  true_ratio = largest_over_smallest(true_areas)
  if true_ratio > max_true_ratio { return none }
  if @size is some(size) and not true_areas.all(area => has_size(area, size)) { return none }

  // This comes after the sizes, since it can take far longer.
  if not @checks.verify_quickly(marks, homography) { return none }
  Candidate { outline, marks, turns, true_areas, true_ratio }
}

fn Wanted.checks_pass_unturned(self, marks: Quad) -> Bool {
  @checks.verify_quickly(marks, homographies.fit(@printed, marks))
}

// Returns the four as marks, the first way round that will do.
pub fn Wanted.try_four(self, four: Outline) -> Candidate? {
  claim if result is some(candidate) { candidate.is_valid(self, four.corners) }

  (outline, marks) = try from_top_left(four)
  for turns in 0..@way_count() {
    candidate = @try_way(outline, marks, turns) else continue

    // A sheet whose check marks pass as it lies is never turned, even if its sizes were wrong then.
    if turns != 0 and @checks_pass_unturned(marks) { return none }
    return candidate
  }

  none
}

// Whether the spot is the mark in that corner of the sheet, and has the area of a disc that's
// within a tenth of this many millimetres across, once these marks have flattened it.
spec fn is_mark_of_size(
  spot: Target,
  corner: Int,
  marks: Quad,
  turns: Turns,
  printed: Quad,
  size: Amount,
) -> Bool {
  scale = homographies.fit(printed, marks, turns).area_scale(printed.marks[corner].vector())
  Point.near(spot.centre) == marks.marks[(corner + turns) % 4]
    and 0.9 * F64(size) <= 2 * (spot.area / scale / pi).sqrt() <= 1.1 * F64(size)
}

spec fn are_of_size(
  marks: Quad,
  turns: Turns,
  spots: [Target],
  printed: Quad,
  size: Amount?,
) -> Bool {
  if size is some(given) {
    every corner in 0..4 {
      any spot in spots { is_mark_of_size(spot, corner, marks, turns, printed, given) }
    }
  }
}

// What the search promises its caller of any marks that it uses or lists: they're turned only if
// that's allowed, spots of the size that's given are at them, and the check marks pass by them.
pub spec fn Wanted.may_offer(self, marks: Quad, turns: Turns, spots: [Target]) -> Bool {
  (turns == 0 or not (@upright or @checks.marks.is_empty()))
    and are_of_size(marks, turns, spots, @printed, @size)
    and @checks.all_pass(marks, homographies.fit(@printed, marks, turns))
}

// What the search's steps promise each other. It's the same, of the candidate's own four spots.
pub spec fn Candidate.is_valid(self, wanted: Wanted, spots: [Target]) -> Bool {
  Wanted { printed, size, checks, upright } = wanted
  @outline.is_among(spots)
    and (@turns == 0 or not (upright or checks.marks.is_empty()))
    and homographies.fit(printed, @marks, @turns) returns _
    and checks.all_pass(@marks, homographies.fit(printed, @marks, @turns))
    and if size is some(given) {
      every corner in 0..4 {
        spot = @outline.corners[(corner + @turns) % 4]
        is_mark_of_size(spot, corner, @marks, @turns, printed, given)
      }
    }
}

pub proof fn valid_may_be_offered(candidate: Candidate, wanted: Wanted, spots: [Target]) {
  require candidate.is_valid(wanted, spots)
  claim wanted.may_offer(candidate.marks, candidate.turns, spots)
}
