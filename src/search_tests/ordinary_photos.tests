// What README.md promises of the search in an ordinary photo, with any options that are true.
import math { tau }
import random
import vectors { Vec2, vec2 }
import extra/space
import ../checks { Check, Checks }
import ../outlines { diagonals }
import ../quads { Quad, per_corner }
import ../search { choose_marks }
import ../sheets { Amount }
import ../targets { Target }
import ../testing/draws { between }
import ../testing/painter { Shot }
import ../testing/pinhole { Camera, Spot, sheet, sheet_middle }
import ../testing/points { point, quad_of }

// A sheet in an ordinary photo, with the options that truly describe it. Its marks are 2 mm across.
data Layout { camera: Camera, places: [Vec2<F64>; 4], size: Amount?, check_places: List<Vec2<F64>> }

// The place that's these shares of the way across and down, between four others.
fn inside(places: [Vec2<F64>; 4], across: F64, down: F64) -> Vec2<F64> {
  places[0].mix(places[1], across).mix(places[3].mix(places[2], across), down)
}

fn beside(place: Vec2<F64>, distance: F64, edit rng: random.Rng) -> Vec2<F64> {
  place + space.direction(tau * rng.float()) * distance
}

// The marks are tall, square or skewed, and `--marks` accepts them as they're seen.
fn Layout.random(edit rng: random.Rng) -> Layout {
  (half_width, skew) = [(40.0, 0.0), (70.0, 0.0), (50.0, 25.0)][rng.below(3)]
  places = per_corner(i => {
    inset = vec2(rng.float(), rng.float()) * skew
    sheet_middle + (vec2(half_width, 70) - inset).times(diagonals[i])
  })

  size: Amount? = if rng.below(2) == 0 { 2 } else { none }
  check_places = [inside(places, 0.11, 0.37), inside(places, 0.93, 0.68)].first_items(rng.below(3))
  loop {
    camera = Camera { ..Camera.random(edit rng), scale: 20 }
    layout = Layout { camera, places, size, check_places }
    _ = layout.seen() catch _ { continue }
    return layout
  }
}

fn Layout.seen(self) -> Quad { quad_of(per_corner(i => @camera.see(@places[i]))) }

// Spots of any size, which are spread between the marks or bunched by one of them.
fn Layout.berries(self, count: Int, edit rng: random.Rng) -> List<Spot> {
  reach = between(edit rng, 0.15, 1)
  first = rng.below(4)
  from_corner = per_corner(i => @places[(first + i) % 4])
  List.filled_by(count, _ => {
    centre = inside(from_corner, reach * rng.float(), reach * rng.float())
    Spot { centre, size: [2, between(edit rng, 1.5, 2.5), between(edit rng, 0.5, 8)][rng.below(3)] }
  })
}

// Returns the four that the search uses, or the two sets that it lists, given these other spots.
// Each spot is measured to within 4% of its area.
fn Layout.offers(self, others: [Spot], edit rng: random.Rng) -> List<Quad> {
  printed = @check_places + @places
  var found = (printed.map(centre => Spot { centre, size: 2 }) + others).map(spot => {
    truth = @camera.target(spot)
    Target { ..truth, area: truth.area * between(edit rng, 0.96, 1.04) }
  })

  rng.shuffle(edit found)
  given = @check_places.map(place => Check { printed: point(place), seen: none })
  checks = Checks(given, 0.5, @size, found)
  choice = choose_marks(found, quad_of(@places), @size, checks) catch doubt {
    return if doubt is :either(one, other) { [one, other] } else { [] }
  }

  expect choice.turns == 0 or choice.marks != @seen()
  [choice.marks]
}

// Expects the search to use the marks, or else to stop.
fn Layout.expect_no_impostor(self, others: [Spot], edit rng: random.Rng) {
  offers = @offers(others, edit rng)
  expect offers.size != 1 or offers == [@seen()]
}

fn expect_no_berry_behind_stray(seed: u32) {
  var rng = random.new(seed)
  layout = Layout.random(edit rng)
  corner = rng.below(4)
  inward = sheet_middle - layout.places[corner]
  centre = layout.places[corner] + inward * between(edit rng, 0.1, 0.25)
  var others: List<Spot> = [
    Spot { centre: layout.places[corner] - inward * 0.1, size: between(edit rng, 1.2, 2) },
    Spot { centre, size: between(edit rng, 1.3, 2) },
  ]

  size = between(edit rng, 0.6, 1.4)
  for _ in 0..25 {
    others.push(Spot { centre: beside(centre + inward * 0.04, 2, edit rng), size })
  }

  layout.expect_no_impostor(others, edit rng)
}

test "in an ordinary photo, the marks are used if nothing else is there" (seed: u32) {
  var rng = random.new(seed)
  layout = Layout.random(edit rng)
  expect layout.offers([], edit rng) == [layout.seen()]
}

test "in an ordinary photo, the marks are used or listed if all else is inside them" (seed: u32) {
  var rng = random.new(seed)
  layout = Layout.random(edit rng)
  berries = layout.berries([1, 6, 30, 200][rng.below(4)], edit rng)
  expect layout.offers(berries, edit rng).has(layout.seen())
}

test "given a size, the marks are used or listed though a spot of another is just outside one" (
  seed: u32,
) {
  var rng = random.new(seed)
  layout = Layout { ..Layout.random(edit rng), size: 2 }
  corner = rng.below(4)
  centre = layout.places[corner] + diagonals[corner] * between(edit rng, 3, 6)
  stray = Spot { centre, size: [1.2, 3.2][rng.below(2)] }
  berries = layout.berries(60, edit rng).map(berry => Spot { ..berry, size: 1.5 })
  expect layout.offers(berries + [stray], edit rng).has(layout.seen())
}

test "in an ordinary photo, look-alikes are never used, whatever seeds are near them" (seed: u32) {
  var rng = random.new(seed)
  layout = Layout.random(edit rng)
  var others = List<Spot>()
  for place in layout.places {
    if rng.below(3) == 0 { continue }
    centre = beside(place, between(edit rng, 3, 8), edit rng)
    others.push(Spot { centre, size: between(edit rng, 1.8, 2.3) })
    for _ in 0..[0, 25][rng.below(2)] {
      others.push(Spot { centre: beside(centre, 2, edit rng), size: between(edit rng, 0.2, 1) })
    }
  }

  layout.expect_no_impostor(others, edit rng)
}

test "a look-alike beside a mark is never used, in a photo that's soft or shaded" (seed: u32) {
  var rng = random.new(seed)
  centre = beside(pinhole.corners[rng.below(4)], between(edit rng, 13, 16), edit rng)
  spots = [Spot { centre, size: between(edit rng, 7.5, 9) }] + pinhole.marks(8)
  shot = Shot.random(edit rng, Camera.random(edit rng), spots, 8)
  choice = choose_marks(targets.find(shot.photo(spots)), sheet.printed) catch _ { return }

  expect choice.marks.marks.all(mark => {
    pinhole.corners.any(corner => (shot.camera.see(corner) - mark.vector()).length() < 1)
  })
}

test "a berry in a bunch is never used for a mark that a stray outside it hides" (seed: u32) {
  expect_no_berry_behind_stray(seed)
}

test "a berry in a bunch isn't used for a mark behind a stray, even if it passes for that mark" {
  expect_no_berry_behind_stray(each(37, 192, 896, 1210))
}
