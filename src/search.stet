// Chooses the corner marks from a photo's dark targets. They're the outermost four that are all the
// same size on the sheet, unless another four could just as well be the marks. If the marks' size
// is given, only four of that size count, and if there are check marks, only four that they pass
// by.
import ./candidates { Candidate, Wanted, max_true_ratio, valid_may_be_offered }
import ./checks { Checks, no_checks }
import ./homographies
import ./outlines { Outline }
import ./quads { Quad, Turns, per_corner }
import ./sheets { Amount }
import ./targets { Target, has_size }

// The marks have to enclose this share of the most that any narrow band of spots does. Otherwise
// they're some pattern on a sheet whose real marks weren't all found.
const min_enclosed_share = 2.0 / 3

// Sizes on the sheet that are within this ratio are a good match, and none is better than another.
const good_true_ratio = 1.1

// A rival has to enclose this share of what the outermost four do. Any smaller, and it's some
// pattern on the sheet, such as a colour chart.
const min_rival_share = 0.5

fn outermost(found: [Target], wanted: Wanted) -> Candidate? {
  claim if result is some(candidate) { candidate.is_valid(wanted, found) }

  largest = try outlines.largest_of_narrow_bands(found)
  for outline in outlines.of_all_bands(found) {
    if outline.enclosed_area() < largest.enclosed_area() * min_enclosed_share { break }
    if wanted.try_four(outline) is some(candidate) { return candidate }
  }

  none
}

// Tries every four of the targets nearest the corners. Returns those that enclose this much, and
// whose sizes match to within this ratio.
fn candidates_near(
  given: Outline,
  found: [Target],
  wanted: Wanted,
  min_area: F64,
  max_ratio: F64,
) -> List<Candidate> {
  claim every candidate in result { candidate.is_valid(wanted, found) }

  [top_left, top_right, bottom_right, bottom_left] =
    per_corner(i => outlines.neighbours(given.corners[i], found))

  var candidates = List<Candidate>()
  for a in top_left {
    for b in top_right {
      for c in bottom_right {
        for d in bottom_left {
          outline = Outline { corners: [a, b, c, d] }
          if outline.enclosed_area() < min_area { continue }
          candidate = wanted.try_four(outline) else continue
          if candidate.true_ratio <= max_ratio { candidates.push(candidate) }
        }
      }
    }
  }

  candidates
}

// Looks for the marks behind this outline, which is the largest of the group's narrow bands. From
// close by, the marks aren't in one, so it also looks behind the whole group's.
fn candidates_behind(
  given: Outline,
  group: [Target],
  found: [Target],
  wanted: Wanted,
  max_ratio: F64,
) -> List<Candidate> {
  require not group.is_empty()
  claim every candidate in result { candidate.is_valid(wanted, found) }

  min_area = given.enclosed_area() * min_enclosed_share
  candidates = candidates_near(given, found, wanted, min_area, max_ratio)
  whole = Outline.around(group)
  if whole.enclosed_area() <= given.enclosed_area() { return candidates }
  candidates + candidates_near(whole, found, wanted, min_area, max_ratio)
}

// The outermost four that would be chosen if nothing were known but where the marks are printed.
fn likeliest(found: [Target], printed: Quad) -> Candidate? {
  outermost(found, Wanted { printed, size: none, checks: no_checks, upright: true })
}

// Leaves out the outermost four if none of them has the marks' size. They're weights or the like,
// which say nothing of how much the marks should enclose.
fn without_weights(found: [Target], printed: Quad, size: Amount) -> List<Target> {
  claim every target in result {
    any spot in found { identical(spot, target) }
  }

  four = likeliest(found, printed) else return found
  if four.true_areas.any(area => has_size(area, size)) { return found }
  found.filter(target => not four.outline.corners.has(target))
}

// Spots of nearly the marks' size keep them out of every outline, if they lie further out. Only the
// size can tell them apart, so this finds nothing without it.
fn behind_look_alikes(found: [Target], wanted: Wanted) -> Candidate? {
  claim if result is some(candidate) { candidate.is_valid(wanted, found) }

  others = without_weights(found, wanted.printed, try wanted.size)
  if outermost(others, wanted) is some(candidate) { return candidate }

  // This tries so many fours that one could have the size by chance, so they have to match well.
  largest = try outlines.largest_of_narrow_bands(others)
  candidates = candidates_behind(largest, others, found, wanted, good_true_ratio)
  candidates.max_by(candidate => candidate.outline.enclosed_area())
}

// Returns the outermost four that pass, of those near the corners of this group's outline.
fn behind_strays(group: [Target], found: [Target], wanted: Wanted, max_ratio: F64) -> Candidate? {
  claim if result is some(candidate) { candidate.is_valid(wanted, found) }

  largest = try outlines.largest_of_narrow_bands(group)
  var candidates = candidates_behind(largest, group, found, wanted, max_true_ratio)

  // Of so many fours, one could pass by chance, so they have to match as a rival would. The few
  // that only replace one of the outline's spots needn't.
  candidates.retain(it => {
    it.true_ratio <= max_ratio or it.outline.corners.count(spot => largest.corners.has(spot)) >= 3
  })

  candidates.max_by(candidate => candidate.outline.enclosed_area())
}

// Looks further in, when there are check marks and the outermost four won't do. Those may be
// weights, which say nothing of how much the marks should enclose, or a berry and three of the
// marks. So this looks both with them and without them.
fn behind_failures(found: [Target], wanted: Wanted) -> Candidate? {
  claim if result is some(candidate) { candidate.is_valid(wanted, found) }

  four = likeliest(found, wanted.printed)
    else return behind_strays(found, found, wanted, good_true_ratio)
  others = found.filter(target => not four.outline.corners.has(target))
  max_ratio = max(four.true_ratio, good_true_ratio)
  tries = [
    behind_strays(found, found, wanted, max_ratio),
    behind_strays(others, found, wanted, max_ratio),
    outermost(others, wanted),
  ]

  tries.filter_map(it => it).max_by(candidate => candidate.outline.enclosed_area())
}

fn best_four(found: [Target], wanted: Wanted) -> Candidate? {
  claim if result is some(candidate) { candidate.is_valid(wanted, found) }

  if outermost(found, wanted) is some(candidate) { return candidate }
  if wanted.checks.marks.is_empty() { return behind_look_alikes(found, wanted) }
  behind_failures(found, wanted)
}

// Returns the fours that differ from this one in a single corner, wherever that spot is.
fn swaps(chosen: Candidate, found: [Target], wanted: Wanted, min_area: F64) -> List<Candidate> {
  claim if chosen.outline.is_among(found) {
    every candidate in result { candidate.is_valid(wanted, found) }
  }

  var candidates = List<Candidate>()
  for spot in found {
    for swapped in 0..4 {
      corners = per_corner(i => if i == swapped { spot } else { chosen.outline.corners[i] })
      outline = Outline { corners }
      if outline.enclosed_area() < min_area { continue }
      if wanted.try_four(outline) is some(candidate) { candidates.push(candidate) }
    }
  }

  candidates
}

// Returns the best other four, if their sizes match well, or at least as well as this one's do.
fn find_rival(chosen: Candidate, found: [Target], wanted: Wanted) -> Candidate? {
  claim if chosen.outline.is_among(found) and result is some(candidate) {
    candidate.is_valid(wanted, found)
  }

  max_ratio = max(chosen.true_ratio, good_true_ratio)
  min_area = chosen.outline.enclosed_area() * min_rival_share
  var rivals = candidates_near(chosen.outline, found, wanted, min_area, max_ratio)
  rivals += swaps(chosen, found, wanted, min_area)
  rivals.retain(other => other.marks != chosen.marks and other.true_ratio <= max_ratio)
  rivals.min_by(other => other.true_ratio)
}

pub type Doubt = not_found | either(Quad, Quad) | which_way_up

// The marks from the photo's top left, and the way round to use them. `is_only_way` says that all
// four ways were tried, and the check marks passed in no other.
pub data Choice { marks: Quad, turns: Turns = 0, is_only_way: Bool = false }

pub spec fn pass_no_other_way(checks: Checks, printed: Quad, marks: Quad, turns: Turns) -> Bool {
  every other in 0..4 {
    other == turns or not checks.all_pass(marks, homographies.fit(printed, marks, other))
  }
}

// This measures every spot, so that no shortcut has a say in whether a sheet is turned.
fn has_one_way_round(chosen: Candidate, wanted: Wanted) -> Bool {
  claim result == pass_no_other_way(wanted.checks, wanted.printed, chosen.marks, chosen.turns)

  for other in 0..4 {
    if other == chosen.turns { continue }
    homography = homographies.fit(wanted.printed, chosen.marks, other)
    _ = wanted.checks.verify_thoroughly(chosen.marks, homography) catch _ { continue }
    return false
  }

  true
}

// `size` is the marks' diameter in millimetres, if it's known.
pub fn choose_marks(
  found: [Target],
  printed: Quad,
  size: Amount? = none,
  checks: Checks = no_checks,
  upright: Bool = false,
) -> Choice {
  // Spots of another size, or that a check mark fails by, are never chosen, and are never a rival.
  spec asked = Wanted { printed, size, checks, upright }
  claim if succeeds { asked.may_offer(result.marks, result.turns, found) }
  claim if fails Doubt.either(one, other) {
    every marks in [one, other] {
      any turns in 0..4 { asked.may_offer(marks, turns, found) }
    }
  }

  // A sheet is turned only if its check marks pass no other way.
  claim if succeeds {
    (result.turns == 0 or result.is_only_way)
      and result.is_only_way
        == (not upright and pass_no_other_way(checks, printed, result.marks, result.turns))
  }

  wanted = Wanted { printed, size, checks, upright }
  chosen = best_four(found, wanted) else fail Doubt.not_found
  proof valid_may_be_offered(chosen, wanted, found)
  if find_rival(chosen, found, wanted) is some(rival) {
    proof valid_may_be_offered(rival, wanted, found)
    fail Doubt.either(chosen.marks, rival.marks)
  }

  is_only_way = not upright and has_one_way_round(chosen, wanted)
  if chosen.turns != 0 and not is_only_way { fail Doubt.which_way_up }
  Choice { marks: chosen.marks, turns: chosen.turns, is_only_way }
}
