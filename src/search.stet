// Chooses the corner marks from a photo's dark targets. They're the outermost four that are all the
// same size on the sheet, unless another four could just as well be the marks. If the marks' size
// is given, only four of that size count, and if there are check marks, only four that they pass
// by.
import math { pi }
import ./checks { Checks, no_checks }
import ./homographies
import ./outlines { Outline }
import ./quads { Point, Quad, Turns, per_corner }
import ./sheets { Amount }
import ./targets { Target, has_size }

// With the tilt undone, marks differ only by blur and by rounding to pixels.
const max_true_ratio = 1.5

// The marks have to enclose this share of the most that any narrow band of spots does. Otherwise
// they're some pattern on a sheet whose real marks weren't all found.
const min_enclosed_share = 2.0 / 3

// Sizes on the sheet that are within this ratio are a good match, and none is better than another.
const good_true_ratio = 1.1

// A rival has to enclose this share of what the outermost four do. Any smaller, and it's some
// pattern on the sheet, such as a colour chart.
const min_rival_share = 0.5

// What's known of the marks, and whether the photo is said to be upright.
data Wanted { printed: Quad, size: Amount?, checks: Checks, upright: Bool }

// How many ways round the sheet is tried.
fn Wanted.way_count(self) -> Int {
  if @upright or @checks.marks.is_empty() { 1 } else { 4 }
}

// Four targets that could be the marks of a sheet that has made these turns. `true_areas` are their
// areas on the sheet, in square millimetres, and `true_ratio` is the largest over the smallest.
data Candidate {
  outline: Outline,
  marks: Quad,
  turns: Turns,
  true_areas: [F64; 4],
  true_ratio: F64,
}

fn as_candidate(given: Outline, wanted: Wanted) -> Candidate? {
  claim if result is some(candidate) {
    candidate.outline.is_among(given.corners) and wanted.suits(candidate)
  }

  // Any corner may be the top left one, since near a turn of 45 degrees a small step changes which.
  points = per_corner(i => Point.near(given.corners[i].centre) else panic("it's in the photo"))
  first = quads.find_top_left(points)
  outline = Outline { corners: per_corner(i => given.corners[(first + i) % 4]) }
  marks = Quad.new(per_corner(i => points[(first + i) % 4])) catch _ { return none }
  for turns in 0..wanted.way_count() {
    homography = homographies.fit(wanted.printed, marks, turns)

    // If a mark is hidden, some other spot takes its place. Unless it's near the mark, that
    // suggests a tilt which the sizes of the four don't bear out.
    true_areas = per_corner(i => {
      scale = homography.area_scale(wanted.printed.marks[i].vector())
      outline.corners[(i + turns) % 4].area / scale
    })

    [a, b, c, d] = true_areas
    true_ratio = max(max(a, b), max(c, d)) / min(min(a, b), min(c, d))
    if true_ratio > max_true_ratio { continue }
    if wanted.size is some(size) and not true_areas.all(area => has_size(area, size)) { continue }

    // This comes after the sizes, since it can take far longer.
    if not wanted.checks.verify_quickly(marks, homography) { continue }

    // A sheet whose check marks pass as it lies is never turned, even if its sizes were wrong then.
    if turns != 0 and wanted.checks.verify_quickly(marks, homographies.fit(wanted.printed, marks)) {
      break
    }

    return Candidate { outline, marks, turns, true_areas, true_ratio }
  }

  none
}

fn outermost(found: [Target], wanted: Wanted) -> Candidate? {
  claim if result is some(candidate) { wanted.is_met(candidate, found) }

  largest = try outlines.largest_of_narrow_bands(found)
  for outline in outlines.of_all_bands(found) {
    if outline.enclosed_area() < largest.enclosed_area() * min_enclosed_share { break }
    if as_candidate(outline, wanted) is some(candidate) { return candidate }
  }

  none
}

// Tries every four of the targets nearest the corners. Returns those that enclose this much, and
// whose sizes match to within this ratio.
fn candidates_near(
  given: Outline,
  found: [Target],
  wanted: Wanted,
  min_area: F64,
  max_ratio: F64,
) -> List<Candidate> {
  claim every candidate in result { wanted.is_met(candidate, found) }

  [top_left, top_right, bottom_right, bottom_left] =
    per_corner(i => outlines.neighbours(given.corners[i], found))

  var candidates = List<Candidate>()
  for a in top_left {
    for b in top_right {
      for c in bottom_right {
        for d in bottom_left {
          outline = Outline { corners: [a, b, c, d] }
          if outline.enclosed_area() < min_area { continue }
          candidate = as_candidate(outline, wanted) else continue
          if candidate.true_ratio <= max_ratio { candidates.push(candidate) }
        }
      }
    }
  }

  candidates
}

// Looks for the marks behind this outline, which is the largest of the group's narrow bands. From
// close by, the marks aren't in one, so it also looks behind the whole group's.
fn candidates_behind(
  given: Outline,
  group: [Target],
  found: [Target],
  wanted: Wanted,
  max_ratio: F64,
) -> List<Candidate> {
  require not group.is_empty()
  claim every candidate in result { wanted.is_met(candidate, found) }

  min_area = given.enclosed_area() * min_enclosed_share
  candidates = candidates_near(given, found, wanted, min_area, max_ratio)
  whole = Outline.around(group)
  if whole.enclosed_area() <= given.enclosed_area() { return candidates }
  candidates + candidates_near(whole, found, wanted, min_area, max_ratio)
}

// The outermost four that would be chosen if nothing were known but where the marks are printed.
fn likeliest(found: [Target], printed: Quad) -> Candidate? {
  outermost(found, Wanted { printed, size: none, checks: no_checks, upright: true })
}

// Leaves out the outermost four if none of them has the marks' size. They're weights or the like,
// which say nothing of how much the marks should enclose.
fn without_weights(found: [Target], printed: Quad, size: Amount) -> List<Target> {
  claim every target in result {
    any spot in found { identical(spot, target) }
  }

  four = likeliest(found, printed) else return found
  if four.true_areas.any(area => has_size(area, size)) { return found }
  found.filter(target => not four.outline.corners.has(target))
}

// Spots of nearly the marks' size keep them out of every outline, if they lie further out. Only the
// size can tell them apart, so this finds nothing without it.
fn behind_look_alikes(found: [Target], wanted: Wanted) -> Candidate? {
  claim if result is some(candidate) { wanted.is_met(candidate, found) }

  others = without_weights(found, wanted.printed, try wanted.size)
  if outermost(others, wanted) is some(candidate) { return candidate }

  // This tries so many fours that one could have the size by chance, so they have to match well.
  largest = try outlines.largest_of_narrow_bands(others)
  candidates = candidates_behind(largest, others, found, wanted, good_true_ratio)
  candidates.max_by(candidate => candidate.outline.enclosed_area())
}

// Returns the outermost four that pass, of those near the corners of this group's outline.
fn behind_strays(group: [Target], found: [Target], wanted: Wanted, max_ratio: F64) -> Candidate? {
  claim if result is some(candidate) { wanted.is_met(candidate, found) }

  largest = try outlines.largest_of_narrow_bands(group)
  var candidates = candidates_behind(largest, group, found, wanted, max_true_ratio)

  // Of so many fours, one could pass by chance, so they have to match as a rival would. The few
  // that only replace one of the outline's spots needn't.
  candidates.retain(it => {
    it.true_ratio <= max_ratio or it.outline.corners.count(spot => largest.corners.has(spot)) >= 3
  })

  candidates.max_by(candidate => candidate.outline.enclosed_area())
}

// Looks further in, when there are check marks and the outermost four won't do. Those may be
// weights, which say nothing of how much the marks should enclose, or a berry and three of the
// marks. So this looks both with them and without them.
fn behind_failures(found: [Target], wanted: Wanted) -> Candidate? {
  claim if result is some(candidate) { wanted.is_met(candidate, found) }

  four = likeliest(found, wanted.printed)
    else return behind_strays(found, found, wanted, good_true_ratio)
  others = found.filter(target => not four.outline.corners.has(target))
  max_ratio = max(four.true_ratio, good_true_ratio)
  tries = [
    behind_strays(found, found, wanted, max_ratio),
    behind_strays(others, found, wanted, max_ratio),
    outermost(others, wanted),
  ]

  tries.filter_map(it => it).max_by(candidate => candidate.outline.enclosed_area())
}

fn best_four(found: [Target], wanted: Wanted) -> Candidate? {
  claim if result is some(candidate) { wanted.is_met(candidate, found) }

  if outermost(found, wanted) is some(candidate) { return candidate }
  if wanted.checks.marks.is_empty() { return behind_look_alikes(found, wanted) }
  behind_failures(found, wanted)
}

// Returns the fours that differ from this one in a single corner, wherever that spot is.
fn Candidate.swaps(self, found: [Target], wanted: Wanted, min_area: F64) -> List<Candidate> {
  claim if @outline.is_among(found) {
    every candidate in result { wanted.is_met(candidate, found) }
  }

  var candidates = List<Candidate>()
  for spot in found {
    for swapped in 0..4 {
      corners = per_corner(i => if i == swapped { spot } else { @outline.corners[i] })
      outline = Outline { corners }
      if outline.enclosed_area() < min_area { continue }
      if as_candidate(outline, wanted) is some(candidate) { candidates.push(candidate) }
    }
  }

  candidates
}

// Returns the best other four, if their sizes match well, or at least as well as this one's do.
fn Candidate.rival(self, found: [Target], wanted: Wanted) -> Candidate? {
  claim if @outline.is_among(found) and result is some(candidate) {
    wanted.is_met(candidate, found)
  }

  max_ratio = max(@true_ratio, good_true_ratio)
  min_area = @outline.enclosed_area() * min_rival_share
  var rivals = candidates_near(@outline, found, wanted, min_area, max_ratio)
  rivals += @swaps(found, wanted, min_area)
  rivals.retain(other => other.marks != @marks and other.true_ratio <= max_ratio)
  rivals.min_by(other => other.true_ratio)
}

pub type Doubt = not_found | either(Quad, Quad) | which_way_up

// The marks from the photo's top left, and the way round to use them. `is_only_way` says that all
// four ways were tried, and the check marks passed in no other.
pub data Choice { marks: Quad, turns: Turns = 0, is_only_way: Bool = false }

// Whether the spot is the mark in that corner of the sheet, and has the area of a disc that's
// within a tenth of this many millimetres across, once these marks have flattened it.
spec fn is_mark_of_size(
  spot: Target,
  corner: Int,
  marks: Quad,
  turns: Turns,
  printed: Quad,
  size: Amount,
) -> Bool {
  scale = homographies.fit(printed, marks, turns).area_scale(printed.marks[corner].vector())
  Point.near(spot.centre) == marks.marks[(corner + turns) % 4]
    and 0.9 * F64(size) <= 2 * (spot.area / scale / pi).sqrt() <= 1.1 * F64(size)
}

spec fn are_of_size(
  marks: Quad,
  turns: Turns,
  found: [Target],
  printed: Quad,
  size: Amount?,
) -> Bool {
  if size is some(given) {
    every corner in 0..4 {
      any spot in found { is_mark_of_size(spot, corner, marks, turns, printed, given) }
    }
  }
}

spec fn Wanted.allows(self, marks: Quad, turns: Turns, found: [Target]) -> Bool {
  (turns == 0 or not (@upright or @checks.marks.is_empty()))
    and are_of_size(marks, turns, found, @printed, @size)
    and @checks.all_pass(marks, homographies.fit(@printed, marks, turns))
}

// The same, of the candidate's own four spots.
spec fn Wanted.suits(self, candidate: Candidate) -> Bool {
  Candidate { outline, marks, turns, .. } = candidate
  (turns == 0 or not (@upright or @checks.marks.is_empty()))
    and homographies.fit(@printed, marks, turns) returns _
    and @checks.all_pass(marks, homographies.fit(@printed, marks, turns))
    and if @size is some(given) {
      every corner in 0..4 {
        is_mark_of_size(
          outline.corners[(corner + turns) % 4],
          corner,
          marks,
          turns,
          @printed,
          given,
        )
      }
    }
}

spec fn Wanted.is_met(self, candidate: Candidate, found: [Target]) -> Bool {
  candidate.outline.is_among(found) and @suits(candidate)
}

proof fn met_is_allowed(wanted: Wanted, candidate: Candidate, found: [Target]) {
  require wanted.is_met(candidate, found)
  claim wanted.allows(candidate.marks, candidate.turns, found)
}

pub spec fn pass_no_other_way(checks: Checks, printed: Quad, marks: Quad, turns: Turns) -> Bool {
  every other in 0..4 {
    other == turns or not checks.all_pass(marks, homographies.fit(printed, marks, other))
  }
}

// This measures every spot, so that no shortcut has a say in whether a sheet is turned.
fn Candidate.is_only_way(self, wanted: Wanted) -> Bool {
  claim result == pass_no_other_way(wanted.checks, wanted.printed, @marks, @turns)

  for other in 0..4 {
    if other == @turns { continue }
    homography = homographies.fit(wanted.printed, @marks, other)
    _ = wanted.checks.verify_thoroughly(@marks, homography) catch _ { continue }
    return false
  }

  true
}

// `size` is the marks' diameter in millimetres, if it's known.
pub fn choose_marks(
  found: [Target],
  printed: Quad,
  size: Amount? = none,
  checks: Checks = no_checks,
  upright: Bool = false,
) -> Choice {
  // Spots of another size, or that a check mark fails by, are never chosen, and are never a rival.
  spec asked = Wanted { printed, size, checks, upright }
  claim if succeeds { asked.allows(result.marks, result.turns, found) }
  claim if fails Doubt.either(one, other) {
    every marks in [one, other] {
      any turns in 0..4 { asked.allows(marks, turns, found) }
    }
  }

  // A sheet is turned only if its check marks pass no other way.
  claim if succeeds {
    (result.turns == 0 or result.is_only_way)
      and result.is_only_way
        == (not upright and pass_no_other_way(checks, printed, result.marks, result.turns))
  }

  wanted = Wanted { printed, size, checks, upright }
  chosen = best_four(found, wanted) else fail Doubt.not_found
  proof met_is_allowed(wanted, chosen, found)
  if chosen.rival(found, wanted) is some(rival) {
    proof met_is_allowed(wanted, rival, found)
    fail Doubt.either(chosen.marks, rival.marks)
  }

  is_only_way = not upright and chosen.is_only_way(wanted)
  if chosen.turns != 0 and not is_only_way { fail Doubt.which_way_up }
  Choice { marks: chosen.marks, turns: chosen.turns, is_only_way }
}
