// Chooses the corner marks from a photo's spots. They're the outermost four that are all the same
// size on the sheet, unless another four could just as well be the marks. If the marks' size is
// given, only four of that size count, and if there are check marks, only four that they pass by.
import ./candidates { Candidate, Wanted, valid_may_be_offered }
import ./checks { Checks, no_checks }
import ./homographies
import ./outlines { Outline }
import ./quads { Quad, Turns, per_corner }
import ./sheets { Amount }
import ./targets { Target, has_size }

// The marks have to enclose this share of the most that any narrow band of spots does. Otherwise
// they're some pattern on a sheet whose real marks weren't all found.
const min_enclosed_share = 2.0 / 3

// Sizes on the sheet that are within this ratio are a good match, and none is better than another.
const good_true_ratio = 1.1

// A rival has to enclose this share of what the chosen four do. Any smaller, and it's some pattern
// on the sheet, such as a colour chart.
const min_rival_share = 0.5

pub type Doubt = not_found | either(Quad, Quad) | which_way_up

// The marks from the photo's top left, and the way round to use them. `is_only_way` says that all
// four ways were tried, and the check marks passed in no other.
pub data Choice { marks: Quad, turns: Turns = 0, is_only_way: Bool = false }

pub spec fn pass_no_other_way(checks: Checks, printed: Quad, marks: Quad, turns: Turns) -> Bool {
  every other in 0..4 {
    other == turns or not checks.all_pass(marks, homographies.fit(printed, marks, other))
  }
}

// `size` is the marks' diameter in millimetres, if it's known.
pub fn choose_marks(
  spots: [Target],
  printed: Quad,
  size: Amount? = none,
  checks: Checks = no_checks,
  upright: Bool = false,
) -> Choice {
  // Spots of another size, or that a check mark fails by, are never chosen, and are never a rival.
  spec asked = Wanted { printed, size, checks, upright }
  claim if succeeds { asked.may_offer(result.marks, result.turns, spots) }
  claim if fails Doubt.either(one, other) {
    every marks in [one, other] {
      any turns in 0..4 { asked.may_offer(marks, turns, spots) }
    }
  }

  // A sheet is turned only if its check marks pass no other way.
  claim if succeeds {
    (result.turns == 0 or result.is_only_way)
      and result.is_only_way
        == (not upright and pass_no_other_way(checks, printed, result.marks, result.turns))
  }

  wanted = Wanted { printed, size, checks, upright }
  chosen = best_candidate(spots, wanted) else fail Doubt.not_found
  proof valid_may_be_offered(chosen, wanted, spots)
  if find_rival(chosen, spots, wanted) is some(rival) {
    proof valid_may_be_offered(rival, wanted, spots)
    fail Doubt.either(chosen.marks, rival.marks)
  }

  is_only_way = not upright and has_one_way_round(chosen, wanted)
  if chosen.turns != 0 and not is_only_way { fail Doubt.which_way_up }
  Choice { marks: chosen.marks, turns: chosen.turns, is_only_way }
}

// This has all that's tried, in order.
fn best_candidate(spots: [Target], wanted: Wanted) -> Candidate? {
  claim if result is some(candidate) { candidate.is_valid(wanted, spots) }

  if outermost(spots, wanted) is some(candidate) { return candidate }

  // The marks may lie inside other spots, but only a size or check marks can tell them from those.
  if wanted.size is none and not wanted.has_checks() { return none }

  // Weights say nothing of how much the marks should enclose, so the search goes on without them.
  weights = find_weights(spots, wanted)
  unweighted = without(weights, spots)
  if not wanted.has_checks() {
    if outermost(unweighted, wanted) is some(candidate) { return candidate }
    return near_corners_of(unweighted, spots, wanted, good_true_ratio)
  }

  // Four that a check mark fails by may also be a berry and three of the marks, so this looks both
  // with them and without them.
  failed = weights else return near_corners_of(spots, spots, wanted, good_true_ratio)
  tries = [
    near_corners_of(spots, spots, wanted, ratio_to_rival(failed)),
    near_corners_of(unweighted, spots, wanted, ratio_to_rival(failed)),
    outermost(unweighted, wanted),
  ]

  tries.filter_map(it => it).max_by(candidate => candidate.outline.enclosed_area())
}

// Tries the outline of each band, and returns the largest that will do.
fn outermost(spots: [Target], wanted: Wanted) -> Candidate? {
  claim if result is some(candidate) { candidate.is_valid(wanted, spots) }

  largest = try outlines.largest_of_narrow_bands(spots)
  for outline in outlines.of_all_bands(spots) {
    if outline.enclosed_area() < largest.enclosed_area() * min_enclosed_share { break }
    if wanted.try_four(outline) is some(candidate) { return candidate }
  }

  none
}

// Returns the four that would be chosen if nothing were known but where the marks are printed.
// Without check marks, they're only taken for weights if none of them has the marks' size.
fn find_weights(spots: [Target], wanted: Wanted) -> Candidate? {
  any_four = Wanted { printed: wanted.printed, size: none, checks: no_checks, upright: true }
  four = try outermost(spots, any_four)
  if wanted.has_checks() { return four }
  size = try wanted.size
  if four.true_areas.any(area => has_size(area, size)) { none } else { four }
}

fn without(four: Candidate?, spots: [Target]) -> List<Target> {
  claim every kept in result {
    any spot in spots { identical(spot, kept) }
  }

  spots.filter(spot => not (four is some(left_out) and left_out.outline.corners.has(spot)))
}

// Outlines the `outlined` spots, and tries fours of all the `spots` that are near that outline's
// corners. Returns the largest that will do.
fn near_corners_of(
  outlined: [Target],
  spots: [Target],
  wanted: Wanted,
  max_ratio: F64,
) -> Candidate? {
  claim if result is some(candidate) { candidate.is_valid(wanted, spots) }

  outline = try outlines.largest_of_narrow_bands(outlined)
  min_area = outline.enclosed_area() * min_enclosed_share

  // From close by, the marks aren't in one narrow band, so the outline of them all is tried too.
  whole = Outline.around(outlined)
  var starts: List<Outline> = [outline]
  if whole.enclosed_area() > outline.enclosed_area() { starts.push(whole) }

  // Of so many fours, one could pass by chance, so their sizes have to match to within `max_ratio`.
  // With check marks, the few that replace only one of the outline's spots needn't.
  var passed = List<Candidate>()
  for start in starts {
    passed += fours_of_neighbours(start, spots, wanted, min_area, four => {
      four.true_ratio <= max_ratio
        or (wanted.has_checks() and four.outline.corners.count(it => outline.corners.has(it)) >= 3)
    })
  }

  passed.max_by(candidate => candidate.outline.enclosed_area())
}

// Tries every four that has a neighbour of each corner, and encloses this much.
fn fours_of_neighbours(
  outline: Outline,
  spots: [Target],
  wanted: Wanted,
  min_area: F64,
  is_kept: fn(Candidate) -> Bool,
) -> List<Candidate> {
  claim every candidate in result { candidate.is_valid(wanted, spots) }

  [top_left, top_right, bottom_right, bottom_left] =
    per_corner(i => outlines.neighbours(outline.corners[i], spots))

  var kept = List<Candidate>()
  for a in top_left {
    for b in top_right {
      for c in bottom_right {
        for d in bottom_left {
          four = Outline { corners: [a, b, c, d] }
          if four.enclosed_area() < min_area { continue }
          candidate = wanted.try_four(four) else continue
          if is_kept(candidate) { kept.push(candidate) }
        }
      }
    }
  }

  kept
}

// Tries every four that has any spot in place of one corner, and encloses this much.
fn fours_with_one_swap(
  outline: Outline,
  spots: [Target],
  wanted: Wanted,
  min_area: F64,
) -> List<Candidate> {
  claim if outline.is_among(spots) {
    every candidate in result { candidate.is_valid(wanted, spots) }
  }

  var kept = List<Candidate>()
  for spot in spots {
    for swapped in 0..4 {
      corners = per_corner(i => if i == swapped { spot } else { outline.corners[i] })
      four = Outline { corners }
      if four.enclosed_area() < min_area { continue }
      if wanted.try_four(four) is some(candidate) { kept.push(candidate) }
    }
  }

  kept
}

// To rival this four, another's sizes have to match well, or at least as well as its own do.
fn ratio_to_rival(four: Candidate) -> F64 { max(four.true_ratio, good_true_ratio) }

// Returns the other four whose sizes match best, if they could just as well be the marks.
fn find_rival(chosen: Candidate, spots: [Target], wanted: Wanted) -> Candidate? {
  claim if chosen.outline.is_among(spots) and result is some(candidate) {
    candidate.is_valid(wanted, spots)
  }

  max_ratio = ratio_to_rival(chosen)
  min_area = chosen.outline.enclosed_area() * min_rival_share
  var rivals =
    fours_of_neighbours(chosen.outline, spots, wanted, min_area, it => it.true_ratio <= max_ratio)
  rivals += fours_with_one_swap(chosen.outline, spots, wanted, min_area)
  rivals.retain(other => other.marks != chosen.marks and other.true_ratio <= max_ratio)
  rivals.min_by(other => other.true_ratio)
}

// This goes the thorough way, so that no shortcut has a say in whether a sheet is turned.
fn has_one_way_round(chosen: Candidate, wanted: Wanted) -> Bool {
  claim result == pass_no_other_way(wanted.checks, wanted.printed, chosen.marks, chosen.turns)

  for other in 0..4 {
    if other == chosen.turns { continue }
    homography = homographies.fit(wanted.printed, chosen.marks, other)
    _ = wanted.checks.verify_thoroughly(chosen.marks, homography) catch _ { continue }
    return false
  }

  true
}
