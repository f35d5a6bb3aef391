// The search for the corner marks, with their size and without.
import vectors { vec2 }
import server/scenarios { CommandResult, read_file, read_file_bytes, run_command, write_file }
import ../ppm
import ../quads { Point }
import ../testing/lettered { four_marks, lettered_sheet, magnets, three_marks, write_lettered }
import ../testing/painter { Shade, Shot }
import ../testing/pinhole { Camera, Spot, disc, life_size, square }
import ../testing/tool {
  expect_failure, flat, flat_photo, flat_summary, ppm_file, with_tool, write_photo,
}

const shot_sheet = "shot --sheet 100x140 --inset 10 --px-per-mm 0.5"

const soft_shot = Shot {
  camera: Camera { scale: 1.35, middle: vec2(71.5, 98.5) },
  width: 143,
  height: 197,
  blur: 1,
}

const larger_spots = [disc(12, 23, 8.6), disc(88, 23, 8.6), disc(88, 117, 8.6), disc(12, 117, 8.6)]

fn write_shot(shot: Shot, spots: [Spot]) { write_photo("shot", shot.photo(spots)) }

// Whether these are the marks' places in the photo, to within half a pixel. From close by, the
// middle of a mark's image is up to a third of one from the image of its middle.
fn are_marks(places: [Str], camera: Camera) -> Bool {
  places.size == 4 and [0, 1, 2, 3].all(i => {
    place = Point.read(places[i]) else panic("it's a place")
    (place.vector() - camera.see(pinhole.corners[i])).length() < 0.5
  })
}

fn expect_marks_used(camera: Camera, options: Str = "") {
  outcome = run_command("{shot_sheet} {options} -o out")
  expect outcome.exit_code == 0 and outcome.stdout == ""
  places = outcome.stderr.lines()[1..5].map(line => line.cut(':').0.cut_last(' ').1 else "")
  expect are_marks(places, camera)
  picture = ppm.read(read_file_bytes("out") else panic("it was saved"))
  expect picture.header == ppm.Header { width: 50, height: 70, maxval: 255 }
}

fn expect_marks_listed(camera: Camera) {
  outcome = run_command("{shot_sheet} -o out")
  expect outcome.exit_code == 1 and outcome.stdout == "" and read_file("out") is none
  sets = outcome.stderr.trim_prefix("rectify: the marks could be at ").cut_text(", so give").0
  expect sets.split_text(" or at ").any(set => are_marks(set.words().list(), camera))
}

test "searches for the marks if they aren't given" with scenarios {
  with_tool(() => {
    shot = Shot { camera: life_size, width: 40, height: 50, paper: [240; 3], ink: ['A'; 3] }
    dots = shot.photo([
      square(7.5, 7.5, 6),
      square(31.5, 7.5, 6),
      square(31.5, 41.5, 6),
      square(7.5, 41.5, 6),
    ])

    (scale, maxval) = each((1, 255), (4, 1023), (250, 65535))
    file = ppm_file(40, 50, maxval, dots.image.samples.map(sample => Int(sample) * scale))
    write_file("dots", file)
    outcome = run_command("dots --sheet 20x25 --inset 4 --px-per-mm 2 -o out")
    expect outcome.stderr.contains("bottom right mark at 31.5,41.5: reprojection error 0.000000 px")
    expect read_file_bytes("out") == file

    expect_failure(
      "in --sheet 3x2 --inset 0 --px-per-mm 1",
      1,
      "four matching corner marks weren't found, so give their positions with --marks",
    )
  })
}

test "a clean sheet that's tilted and turned by 40 degrees is found" with scenarios {
  camera = Camera { tilt: 25, turn: 40, distance: 200, scale: 1.2, middle: vec2(86.6, 118) }
  with_tool(() => {
    write_shot(Shot { camera, width: 202, height: 207 }, pinhole.marks(10))
    expect_marks_used(camera)
  })
}

test "a clean sheet that's tilted by 30 or 40 degrees is found from close by" with scenarios {
  (tilt, scale) = each((30.0, 1.4), (40.0, 1.3))
  camera = Camera { tilt, scale, middle: vec2(97.8, 117) }
  with_tool(() => {
    write_shot(Shot { camera, width: 196, height: 189 }, pinhole.marks(10))
    expect_marks_used(camera)
  })
}

test "a tilted, turned sheet that's full of berries is found by its marks' size and check marks"
    with scenarios {
  camera = Camera { tilt: 20, turn: 44, distance: 200, scale: 1.35, middle: vec2(102.9, 130.3) }
  checks = [disc(22, 52, 8), disc(78, 100, 8)]
  berries = List
    .filled_by(45, i => disc(F64(24 + i % 5 * 12), F64(22 + i / 5 * 12), 6))
    .filter(berry => checks.all(check => (check.centre - berry.centre).length() > 9))
  with_tool(() => {
    write_shot(Shot { camera, width: 233, height: 234 }, pinhole.marks(8) + checks + berries)
    expect_marks_used(camera, "--mark-size 8 --check 22,52 --check 78,100")
  })
}

test "a look-alike isn't taken for a mark that's in plain view" with scenarios {
  shot = Shot { camera: life_size, width: 200, height: 260, paper: [240; 3], ink: [30; 3] }
  corners = [square(30, 30, 7), square(170, 30, 7), square(170, 230, 7), square(30, 230, 7)]
  dot: List<Spot> = [square(178, 240, 7)]
  weights: List<Spot> = [
    square(15, 15, 13),
    square(185, 15, 13),
    square(185, 245, 13),
    square(15, 245, 13),
  ]
  with_tool(() => {
    options = "squares --sheet 160x220 --inset 10 --px-per-mm 0.1"
    write_photo("squares", shot.photo(corners))
    expect run_command("{options} -o out").exit_code == 0

    (others, outermost) =
      each((dot, "30,30 170,30 178,240 30,230"), (weights, "15,15 185,15 185,245 15,245"))
    write_photo("squares", shot.photo(corners + others))
    real = "30,30 170,30 170,230 30,230"
    message = "the marks could be at {outermost} or at {real}, so give them with --marks"
    expect_failure(options, 1, message)
    expect run_command("{options} --marks {real} -o out").exit_code == 0
  })
}

test "in a soft photo with uneven light, a berry beside a mark isn't taken for it" with scenarios {
  camera = Camera {
    tilt: 20,
    direction: 90,
    distance: 200,
    scale: 1.5,
    middle: vec2(80.99, 119.11),
  }

  shade = Shade { to: vec2(153, 0), dimmest: each(0.6, 0.55) }
  with_tool(() => {
    spots = pinhole.marks(8) + [disc(95, 0, 8.8)]
    write_shot(Shot { camera, width: 154, height: 238, blur: 0.9, shade }, spots)
    expect_marks_listed(camera)
  })
}

test "a berry in a bunch isn't taken for the nearest mark" with scenarios {
  camera = Camera { tilt: 26, direction: 35, scale: 1.7, middle: vec2(109.1, 150) }
  rows: List<List<F64>> = [
    [22, 26],
    [20, 24, 28],
    [26, 30],
    [24, 28, 32],
    [26, 30],
    [12, 20, 24, 28],
    [14, 18, 22, 26],
    [12, 16, 20, 24],
  ]

  var bunch: List<Spot> = [disc(16, 23, 7)]
  for row, xs in rows { bunch += xs.map(x => disc(x, 12.2 + 3.6 * F64(row), 2.8)) }
  with_tool(() => {
    write_shot(Shot { camera, width: 210, height: 260 }, pinhole.marks(8) + bunch)
    expect_marks_used(camera, each("", "--mark-size 8"))
  })
}

test "given the marks' size, neither magnets nor a berry stand in for a hidden one" with scenarios {
  berry: List<Spot> = [disc(11, 120, 8.8)]
  with_tool(() => {
    write_lettered(three_marks + each(magnets, berry))
    expect run_command("{lettered_sheet} -o out").exit_code == 0
    expect_failure(
      "{lettered_sheet} --mark-size 8",
      1,
      "four corner marks weren't found, so check --mark-size, or give their positions with --marks",
    )
  })
}

test "given the marks' size, magnets are no rival to them" with scenarios {
  with_tool(() => {
    write_lettered(four_marks + magnets)
    expect run_command("{lettered_sheet} -o out").stderr.contains("the marks could be at")
    outcome = run_command("{lettered_sheet} --mark-size 8 -o out")
    expect outcome.exit_code == 0 and outcome.stderr.contains("top left mark at 7.5,7.5")
    picture = ppm.read(read_file_bytes("out") else panic("it was saved"))
    expect picture.header == ppm.Header { width: 50, height: 65, maxval: 255 }
  })
}

test "given the marks' size, four larger weights outside them are passed over" with scenarios {
  // The sheet is 70 by 100 mm, and is in the middle of the one that the camera looks at.
  shot = Shot {
    camera: Camera { middle: vec2(54.5, 69.5) },
    width: 110,
    height: 140,
    has_hard_edges: true,
  }

  corners = [disc(20, 25, 8), disc(80, 25, 8), disc(80, 115, 8), disc(20, 115, 8)]
  weights = [disc(8, 13, 12.9), disc(92, 13, 12.9), disc(92, 127, 12.9), disc(8, 127, 12.9)]
  with_tool(() => {
    write_shot(shot, weights[..] + corners)
    outcome = run_command("shot --sheet 70x100 --inset 5 --px-per-mm 0.5 --mark-size 8 -o out")
    expect outcome.exit_code == 0 and outcome.stdout == ""
    expect outcome.stderr.contains("top left mark at 24.5,24.5:")
    picture = ppm.read(read_file_bytes("out") else panic("it was saved"))
    expect picture.header == ppm.Header { width: 35, height: 50, maxval: 255 }
  })
}

test "given the marks' size, two sets that both have it are listed" with scenarios {
  dots = [disc(18, 22, 6), disc(82, 22, 6), disc(82, 108, 6), disc(18, 108, 6)]
  with_tool(() => {
    write_lettered(four_marks + dots)
    outcome = run_command("{lettered_sheet} --mark-size 8 -o -")
    expect outcome.exit_code == 1 and outcome.stdout == ""
    expect outcome.stderr.ends_with("give them with --marks (both sets fit --mark-size)\n")
  })
}

test "in a soft photo, spots of the size that's given are used" with scenarios {
  with_tool(() => {
    write_shot(soft_shot, pinhole.marks(8) + larger_spots)
    expect_marks_used(soft_shot.camera, "--mark-size 8")
  })
}

test "in a soft photo, spots that are larger than --mark-size are ruled out" with scenarios {
  with_tool(() => {
    write_shot(soft_shot, pinhole.marks(8) + larger_spots)
    expect_failure(
      "{shot_sheet} --mark-size 6.5",
      1,
      "four corner marks weren't found, so check --mark-size, or give their positions with --marks",
    )
  })
}

test "the marks' size has no effect on marks that are given" with scenarios {
  with_tool(() => {
    expect run_command("{flat} --mark-size 6 -o -")
      == CommandResult { stdout: flat_photo, stderr: flat_summary }
  })
}
