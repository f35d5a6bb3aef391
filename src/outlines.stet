// Picks fours of a photo's spots by their places and areas, knowing nothing of the marks.
import vectors { vec2 }
import ./hulls
import ./quads { per_corner }
import ./targets { Target }

// A band is the spots whose areas in the photo are in some range, and its width is the ratio of
// that range's ends. Unless the camera is close, the marks are all in one band of this width.
const narrow_band = 4.0

// From a close camera, a near mark can have twenty times the area of a far one. So bands of each of
// these widths are tried, and the widest starts by leaving nothing out.
const band_widths = [narrow_band, 8.0, 16.0, F64.infinity()]

// Each band starts this many times higher than the last.
const band_step = 1.1

// A corner's neighbours are this many of the nearest spots, which bounds the work.
const spots_per_corner = 20

// So that seeds can't crowd a mark out, this many of the nearest look-alikes are always among them.
// A look-alike is within this ratio of the corner's own area.
const look_alikes_per_corner = 4
const look_alike_ratio = 2.0

// Toward each corner, clockwise from the top left.
pub const diagonals = [vec2(-1.0, -1.0), vec2(1.0, -1.0), vec2(1.0, 1.0), vec2(-1.0, 1.0)]

// Four spots, clockwise. One may be at two corners.
pub data Outline { corners: [Target; 4] }

pub spec fn Outline.is_among(self, spots: [Target]) -> Bool {
  every corner in @corners {
    any spot in spots { identical(spot, corner) }
  }
}

// The furthest toward each corner of the photo. This passes over strays beside the sheet's edges,
// but only suits a sheet that's nearly upright.
fn Outline.toward_corners(spots: [Target]) -> Outline {
  require not spots.is_empty()
  claim result.is_among(spots)

  corners = per_corner(i => {
    spots.max_by(spot => spot.centre.dot(diagonals[i])) else panic("there are spots")
  })

  Outline { corners }
}

// The four that enclose the most. If all the others lie inside the marks, these are the marks.
pub fn Outline.around(spots: [Target]) -> Outline {
  require not spots.is_empty()
  claim result.is_among(spots)

  places = hulls.outermost_four(spots.map(spot => spot.centre))
  corners = per_corner(i => {
    spots.first_where(spot => spot.centre == places[i]) else panic("it's one of the spots")
  })

  Outline { corners }
}

pub fn Outline.enclosed_area(self) -> F64 {
  hulls.enclosed_area(per_corner(i => @corners[i].centre))
}

// Outlines each band of this width by itself, so that a speck or a weight beside the sheet doesn't
// hide a mark.
fn of_bands(spots: [Target], width: F64) -> List<Outline> {
  claim every outline in result { outline.is_among(spots) }

  var outlines = List<Outline>(), previous = List<Target>(), least = 1.0
  while spots.any(spot => spot.area >= least) {
    band = spots.filter(spot => least <= spot.area <= least * width)
    if not band.is_empty() and band != previous {
      outlines += [Outline.toward_corners(band), Outline.around(band)]
    }

    previous = band
    least *= band_step
  }

  outlines
}

// Returns the outlines of the bands of every width, starting with the one that encloses the most.
pub fn of_all_bands(spots: [Target]) -> List<Outline> {
  claim every outline in result { outline.is_among(spots) }

  band_widths.flat_map(width => of_bands(spots, width)).sorted_by(it => -it.enclosed_area())
}

pub fn largest_of_narrow_bands(spots: [Target]) -> Outline? {
  of_bands(spots, narrow_band).max_by(outline => outline.enclosed_area())
}

// Returns the spots that are tried in a corner's place, from the nearest.
pub fn neighbours(corner: Target, spots: [Target]) -> List<Target> {
  claim every neighbour in result {
    any spot in spots { identical(spot, neighbour) }
  }

  var chosen = List<Target>(), look_alikes = 0
  for spot in spots.sorted_by(it => (it.centre - corner.centre).length()) {
    is_look_alike = max(spot.area / corner.area, corner.area / spot.area) <= look_alike_ratio
    if chosen.size < spots_per_corner or (is_look_alike and look_alikes < look_alikes_per_corner) {
      chosen.push(spot)
      if is_look_alike { look_alikes += 1 }
    }
  }

  chosen
}
