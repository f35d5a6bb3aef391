// These tests run the real main on a simulated machine.
import random
import vectors { vec2 }
import server/scenarios {
  CommandResult, check_all_or_nothing, check_concurrent, main_host, read_file, read_file_bytes,
  run_command, write_file,
}
import ./ppm
import ./quads { Point }
import ./testing/exact_model { Scene }
import ./testing/lettered {
  by_hand, four_marks, letter_per_pixel, lettered_sheet, letters, magnets, three_marks,
  write_lettered,
}
import ./testing/painter { Shade, Shot }
import ./testing/pinhole { Camera, Spot, disc, life_size, sheet, square }
import ./testing/tool {
  expect_failure, flat, flat_marks, flat_photo, flat_summary, ppm_file, with_tool, write_photo,
}

test "searches for the marks if they aren't given" with scenarios {
  with_tool(() => {
    shot = Shot { camera: life_size, width: 40, height: 50, paper: [240; 3], ink: ['A'; 3] }
    dots = shot.photo([
      square(7.5, 7.5, 6),
      square(31.5, 7.5, 6),
      square(31.5, 41.5, 6),
      square(7.5, 41.5, 6),
    ])

    (scale, maxval) = each((1, 255), (4, 1023), (250, 65535))
    file = ppm_file(40, 50, maxval, dots.image.samples.map(sample => Int(sample) * scale))
    write_file("dots", file)
    outcome = run_command("dots --sheet 20x25 --inset 4 --px-per-mm 2 -o out")
    expect outcome.stderr.contains("bottom right mark at 31.5,41.5: reprojection error 0.000000 px")
    expect read_file_bytes("out") == file

    expect_failure(
      "in --sheet 3x2 --inset 0 --px-per-mm 1",
      1,
      "four matching corner marks weren't found, so give their positions with --marks",
    )
  })
}

test "a look-alike isn't taken for a mark that's in plain view" with scenarios {
  shot = Shot { camera: life_size, width: 200, height: 260, paper: [240; 3], ink: [30; 3] }
  corners = [square(30, 30, 7), square(170, 30, 7), square(170, 230, 7), square(30, 230, 7)]
  dot: List<Spot> = [square(178, 240, 7)]
  weights: List<Spot> = [
    square(15, 15, 13),
    square(185, 15, 13),
    square(185, 245, 13),
    square(15, 245, 13),
  ]
  with_tool(() => {
    options = "squares --sheet 160x220 --inset 10 --px-per-mm 0.1"
    write_photo("squares", shot.photo(corners))
    expect run_command("{options} -o out").exit_code == 0

    (others, outermost) =
      each((dot, "30,30 170,30 178,240 30,230"), (weights, "15,15 185,15 185,245 15,245"))
    write_photo("squares", shot.photo(corners + others))
    real = "30,30 170,30 170,230 30,230"
    message = "the marks could be at {outermost} or at {real}, so give them with --marks"
    expect_failure(options, 1, message)
    expect run_command("{options} --marks {real} -o out").exit_code == 0
  })
}

test "given the marks' size, neither magnets nor a berry stand in for a hidden one" with scenarios {
  berry: List<Spot> = [disc(11, 120, 8.8)]
  with_tool(() => {
    write_lettered(three_marks + each(magnets, berry))
    expect run_command("{lettered_sheet} -o out").exit_code == 0
    expect_failure(
      "{lettered_sheet} --mark-size 8",
      1,
      "four corner marks weren't found, so check --mark-size, or give their positions with --marks",
    )
  })
}

test "given the marks' size, magnets are no rival to them" with scenarios {
  with_tool(() => {
    write_lettered(four_marks + magnets)
    expect run_command("{lettered_sheet} -o out").stderr.contains("the marks could be at")
    outcome = run_command("{lettered_sheet} --mark-size 8 -o out")
    expect outcome.exit_code == 0 and outcome.stderr.contains("top left mark at 7.5,7.5")
    picture = ppm.read(read_file_bytes("out") else panic("it was saved"))
    expect picture.header == ppm.Header { width: 50, height: 65, maxval: 255 }
  })
}

test "given the marks' size, two sets that both have it are listed" with scenarios {
  dots = [disc(18, 22, 6), disc(82, 22, 6), disc(82, 108, 6), disc(18, 108, 6)]
  with_tool(() => {
    write_lettered(four_marks + dots)
    outcome = run_command("{lettered_sheet} --mark-size 8 -o -")
    expect outcome.exit_code == 1 and outcome.stdout == ""
    expect outcome.stderr.ends_with("give them with --marks (both sets fit --mark-size)\n")
  })
}

const shot_sheet = "shot --sheet 100x140 --inset 10 --px-per-mm 0.5"

fn write_shot(shot: Shot, spots: [Spot]) { write_photo("shot", shot.photo(spots)) }

// Whether these are the marks' places in the photo, to within half a pixel. From close by, the
// middle of a mark's image is up to a third of one from the image of its middle.
fn are_marks(places: [Str], camera: Camera) -> Bool {
  places.size == 4 and [0, 1, 2, 3].all(i => {
    place = Point.read(places[i]) else panic("it's a place")
    (place.vector() - camera.see(pinhole.corners[i])).length() < 0.5
  })
}

fn expect_marks_used(camera: Camera, options: Str = "") {
  outcome = run_command("{shot_sheet} {options} -o out")
  expect outcome.exit_code == 0 and outcome.stdout == ""
  places = outcome.stderr.lines()[1..5].map(line => line.cut(':').0.cut_last(' ').1 else "")
  expect are_marks(places, camera)
  picture = ppm.read(read_file_bytes("out") else panic("it was saved"))
  expect picture.header == ppm.Header { width: 50, height: 70, maxval: 255 }
}

fn expect_marks_listed(camera: Camera) {
  outcome = run_command("{shot_sheet} -o out")
  expect outcome.exit_code == 1 and outcome.stdout == "" and read_file("out") is none
  sets = outcome.stderr.trim_prefix("rectify: the marks could be at ").cut_text(", so give").0
  expect sets.split_text(" or at ").any(set => are_marks(set.words().list(), camera))
}

test "given the marks' size, four larger weights outside them are passed over" with scenarios {
  // The sheet is 70 by 100 mm, and is in the middle of the one that the camera looks at.
  shot = Shot {
    camera: Camera { middle: vec2(54.5, 69.5) },
    width: 110,
    height: 140,
    has_hard_edges: true,
  }

  corners = [disc(20, 25, 8), disc(80, 25, 8), disc(80, 115, 8), disc(20, 115, 8)]
  weights = [disc(8, 13, 12.9), disc(92, 13, 12.9), disc(92, 127, 12.9), disc(8, 127, 12.9)]
  with_tool(() => {
    write_shot(shot, weights[..] + corners)
    outcome = run_command("shot --sheet 70x100 --inset 5 --px-per-mm 0.5 --mark-size 8 -o out")
    expect outcome.exit_code == 0 and outcome.stdout == ""
    expect outcome.stderr.contains("top left mark at 24.5,24.5:")
    picture = ppm.read(read_file_bytes("out") else panic("it was saved"))
    expect picture.header == ppm.Header { width: 35, height: 50, maxval: 255 }
  })
}

const soft_shot = Shot {
  camera: Camera { scale: 1.35, middle: vec2(71.5, 98.5) },
  width: 143,
  height: 197,
  blur: 1,
}

const larger_spots = [disc(12, 23, 8.6), disc(88, 23, 8.6), disc(88, 117, 8.6), disc(12, 117, 8.6)]

test "in a soft photo, spots of the size that's given are used" with scenarios {
  with_tool(() => {
    write_shot(soft_shot, pinhole.marks(8) + larger_spots)
    expect_marks_used(soft_shot.camera, "--mark-size 8")
  })
}

test "in a soft photo, spots that are larger than --mark-size are ruled out" with scenarios {
  with_tool(() => {
    write_shot(soft_shot, pinhole.marks(8) + larger_spots)
    expect_failure(
      "{shot_sheet} --mark-size 6.5",
      1,
      "four corner marks weren't found, so check --mark-size, or give their positions with --marks",
    )
  })
}

test "in a soft photo with uneven light, a berry beside a mark isn't taken for it" with scenarios {
  camera = Camera {
    tilt: 20,
    direction: 90,
    distance: 200,
    scale: 1.5,
    middle: vec2(80.99, 119.11),
  }

  shade = Shade { to: vec2(153, 0), dimmest: each(0.6, 0.55) }
  with_tool(() => {
    spots = pinhole.marks(8) + [disc(95, 0, 8.8)]
    write_shot(Shot { camera, width: 154, height: 238, blur: 0.9, shade }, spots)
    expect_marks_listed(camera)
  })
}

test "a clean sheet that's tilted and turned by 40 degrees is found" with scenarios {
  camera = Camera { tilt: 25, turn: 40, distance: 200, scale: 1.2, middle: vec2(86.6, 118) }
  with_tool(() => {
    write_shot(Shot { camera, width: 202, height: 207 }, pinhole.marks(10))
    expect_marks_used(camera)
  })
}

test "a tilted, turned sheet that's full of berries is found by its marks' size and check marks"
    with scenarios {
  camera = Camera { tilt: 20, turn: 44, distance: 200, scale: 1.35, middle: vec2(102.9, 130.3) }
  checks = [disc(22, 52, 8), disc(78, 100, 8)]
  berries = List
    .filled_by(45, i => disc(F64(24 + i % 5 * 12), F64(22 + i / 5 * 12), 6))
    .filter(berry => checks.all(check => (check.centre - berry.centre).length() > 9))
  with_tool(() => {
    write_shot(Shot { camera, width: 233, height: 234 }, pinhole.marks(8) + checks + berries)
    expect_marks_used(camera, "--mark-size 8 --check 22,52 --check 78,100")
  })
}

test "a clean sheet that's tilted by 30 or 40 degrees is found from close by" with scenarios {
  (tilt, scale) = each((30.0, 1.4), (40.0, 1.3))
  camera = Camera { tilt, scale, middle: vec2(97.8, 117) }
  with_tool(() => {
    write_shot(Shot { camera, width: 196, height: 189 }, pinhole.marks(10))
    expect_marks_used(camera)
  })
}

test "a berry in a bunch isn't taken for the nearest mark" with scenarios {
  camera = Camera { tilt: 26, direction: 35, scale: 1.7, middle: vec2(109.1, 150) }
  rows: List<List<F64>> = [
    [22, 26],
    [20, 24, 28],
    [26, 30],
    [24, 28, 32],
    [26, 30],
    [12, 20, 24, 28],
    [14, 18, 22, 26],
    [12, 16, 20, 24],
  ]

  var bunch: List<Spot> = [disc(16, 23, 7)]
  for row, xs in rows { bunch += xs.map(x => disc(x, 12.2 + 3.6 * F64(row), 2.8)) }
  with_tool(() => {
    write_shot(Shot { camera, width: 210, height: 260 }, pinhole.marks(8) + bunch)
    expect_marks_used(camera, each("", "--mark-size 8"))
  })
}

test "the marks' size has no effect on marks that are given" with scenarios {
  with_tool(() => {
    expect run_command("{flat} --mark-size 6 -o -")
      == CommandResult { stdout: flat_photo, stderr: flat_summary }
  })
}

const wide_photo = "P6\n6 3\n255\naaabbbcccdddeeefffggghhhiiijjjkkklllmmmnnnooopppqqqrrr"

const tall_sheet =
  "in --sheet 2x3 --inset 0 --px-per-mm 1 --marks -0.5,-0.5 5.5,-0.5 5.5,2.5 -0.5,2.5"

const on_its_side = "the sheet seems to lie on its side, so turn the photo upright, or give --upright if it's only steeply tilted"

test "refuses a sheet that seems to lie on its side" with scenarios {
  with_tool(() => {
    expect_failure("{flat} --sheet 2x3", 1, on_its_side)
    write_file("in", wide_photo)
    expect_failure(tall_sheet, 1, on_its_side)
  })
}

test "a sheet that seems to lie on its side is written if it's said to be upright" with scenarios {
  with_tool(() => {
    write_file("in", wide_photo)
    outcome = run_command("{tall_sheet} --upright -o -")
    expect outcome.exit_code == 0 and outcome.stdout == "P6\n2 3\n255\nbbbeeehhhkkknnnqqq"
    expect outcome.stderr.ends_with(
      "bottom left mark at -0.5,2.5: reprojection error 0.000000 px\n"
    )
    write_file("in", flat_photo)
    expect run_command("{flat} --mark-size 6 --upright -o -")
      == CommandResult { stdout: flat_photo, stderr: flat_summary }
  })
}

test "a sheet on its side is refused when its marks are searched for" with scenarios {
  with_tool(() => {
    write_lettered(four_marks)
    expect_failure("{lettered_sheet} --sheet 130x100 {each("", "--mark-size 8")}", 1, on_its_side)
  })
}

test "a sheet on its side that's refused for another reason keeps that reason" with scenarios {
  with_tool(() => {
    outside = "the sheet reaches too far outside the photo (--margin 1.59 would allow it)"
    expect_failure(tall_sheet, 1, outside)
    write_file("in", wide_photo)
    no_pixels = "at that resolution, a side of the sheet is less than one pixel"
    expect_failure("{tall_sheet} --px-per-mm 0.4", 2, no_pixels)
    expect run_command("{tall_sheet} -o in")
      == CommandResult { exit_code: 2, stderr: "rectify: --out is the photo itself\n" }
  })
}

test "any sheet that seems to lie on its side needs --upright, which changes nothing else" (
  seed: u32,
) with scenarios {
  var rng = random.new(seed)
  scene = Scene.random(edit rng)
  command = "in {scene.options()} --maxval 100 --margin {rng.below(200)} -o -"
  with_tool(() => {
    upright = run_command("{command} --upright")
    expect not upright.stderr.contains("on its side")
    if upright.exit_code == 0 and scene.sideways_stretch() > 1.3 {
      expect run_command(command)
        == CommandResult { exit_code: 1, stderr: "rectify: {on_its_side}\n" }
    } else {
      expect run_command(command) == upright
    }
  })
}

// The photo at a tenth of a pixel to the millimetre, and then as if it were tilted.
const large = "in --sheet 30x20 --inset 0 --px-per-mm 0.1 {flat_marks}"

const tilted = "{large} --marks 0,-0.5 2,-0.5 2.5,1.5 -0.5,1.5"

test "reports each check mark after the corners, and makes the same picture" with scenarios {
  with_tool(() => {
    lines = "check mark 10,10 at 0.53,0.54: off by 0.500 mm\n"
      + "check mark 5,2.5 at 0,-0.25: off by 0.000 mm\n"
    expect run_command("{large} --check 10,10@0.53,0.54 --check 5,2.5@0,-0.25 -o -")
      == CommandResult { stdout: flat_photo, stderr: flat_summary + lines }
  })
}

const too_far = "which is more than --tolerance allows"

test "the first check mark that fails refuses the run" with scenarios {
  with_tool(() => {
    expect_failure(
      "{tilted} --check 15,10@1,0.3 --check 6,5@0.35,-0.11 --check 9,9@2,1 --tolerance 0.25",
      1,
      "check mark 6,5 is off by 0.350 mm, {too_far}",
    )
    expect_failure(
      "{large} --check 10,10@0.5501,0.5",
      1,
      "check mark 10,10 is off by 0.501 mm, {too_far}",
    )
  })
}

test "a check mark that's given on or beyond the horizon fails" with scenarios {
  with_tool(() => {
    expect_failure(
      "{tilted} --check 15,10@1,{each("-4.5", "-4.6", "-1e10")}",
      1,
      "check mark 15,10 can't be measured, since its place in the photo is on or beyond the horizon",
    )
  })
}

test "a check mark that fails comes after every refusal but the sideways one" with scenarios {
  with_tool(() => {
    failing = "{tall_sheet} --check 1,1.5@0,0"
    outside = "the sheet reaches too far outside the photo (--margin 1.59 would allow it)"
    expect_failure(failing, 1, outside)
    write_file("in", wide_photo)
    expect run_command("{failing} -o in")
      == CommandResult { exit_code: 2, stderr: "rectify: --out is the photo itself\n" }
    expect_failure(failing, 1, "check mark 1,1.5 is off by 1.302 mm, {too_far}")
    expect_failure("{tall_sheet} --check 1,1.5@2.5,1", 1, on_its_side)
  })
}

test "a check mark is searched for, whether or not the corners are" with scenarios {
  with_tool(() => {
    write_lettered(four_marks + [disc(25, 75, 8)])
    command = "{lettered_sheet} {each("", by_hand)} -o -"
    plain = run_command(command)
    lines = "check mark 25,75.25 at 24.5,74.5: off by 0.250 mm\n"
      + "check mark 60,40 at 59.5,39.5: off by 0.000 mm\n"
    expect run_command("{command} --check 25,75.25 --check 60,40@59.5,39.5")
      == CommandResult { stdout: plain.stdout, stderr: plain.stderr + lines }
  })
}

test "with the corners given, says why a check mark that's searched for fails" with scenarios {
  with_tool(() => {
    command = "{lettered_sheet} {by_hand} --check 25,75"
    write_lettered(four_marks)
    expect_failure(command, 1, "check mark 25,75 can't be measured, since no spot was found for it")

    write_lettered(four_marks + [disc(25, 75, 10)])
    expect run_command("{command} -o out").exit_code == 0
    expect_failure(
      "{command} --mark-size 8",
      1,
      "check mark 25,75 can't be measured, since no spot of --mark-size was found for it",
    )

    // The sheet is upside down, but marks that are given are never reordered.
    write_lettered(four_marks + [disc(75, 55, 8)])
    expect_failure(command, 1, "check mark 25,75 is off by 53.852 mm, {too_far}")
  })
}

const none_pass = "no four corner marks were found that every check mark passes by, so look at"
const or_by_hand = "--check and --tolerance, or give their positions with --marks"

test "a check mark keeps a berry from standing in for a hidden mark" with scenarios {
  with_tool(() => {
    write_lettered(three_marks + [disc(11, 120, 8), disc(25, 75, 8)])
    expect run_command("{lettered_sheet} --mark-size 8 -o out").exit_code == 0
    command = "{lettered_sheet} --check {each("25,75", "25,75@24.5,74.5")}"
    expect_failure(command, 1, "{none_pass} {or_by_hand}")
    expect_failure("{command} --mark-size 8", 1, "{none_pass} --mark-size, {or_by_hand}")
  })
}

test "magnets are no rival unless the check marks pass by them too" with scenarios {
  with_tool(() => {
    write_lettered(four_marks + magnets + [disc(25, 75, 8), disc(50, 65, 8)])
    outcome = run_command("{lettered_sheet} --check 25,75 -o out")
    expect outcome.exit_code == 0 and outcome.stderr.contains("top left mark at 7.5,7.5")
    expect_failure(
      "{lettered_sheet} --check 50,65",
      1,
      "the marks could be at 7.5,7.5 91.5,7.5 91.5,121.5 7.5,121.5 "
        + "or at 17.5,17.5 81.5,17.5 81.5,111.5 17.5,111.5, so give them with --marks",
    )
  })
}

test "a sheet whose check marks pass just one way round comes out upright" with scenarios {
  with_tool(() => {
    (turns, top_left, check, ending) = each(
      (0, "7.5,7.5", "21.5,7.5", ""),
      (1, "121.5,7.5", "121.5,21.5", "sheet turned 90 degrees clockwise in the photo\n"),
      (2, "91.5,121.5", "77.5,121.5", "sheet turned 180 degrees clockwise in the photo\n"),
      (3, "7.5,91.5", "7.5,77.5", "sheet turned 270 degrees clockwise in the photo\n"),
    )
    write_lettered(four_marks + [disc(22, 8, 8)], turns)
    outcome =
      run_command("{letter_per_pixel} --check {each("22,8", "22,8@{check}")} --mark-size 8 -o -")
    expect outcome.exit_code == 0 and outcome.stdout == letters
    expect outcome.stderr.lines()[1].starts_with("top left mark at {top_left}:")
    expect outcome.stderr.count("reprojection error 0.000000 px") == 4
    expect outcome.stderr.ends_with("px\ncheck mark 22,8 at {check}: off by 0.000 mm\n{ending}")
  })
}

test "a sheet that's said to be upright isn't turned" with scenarios {
  with_tool(() => {
    write_lettered(four_marks + [disc(22, 8, 8)], each(1..4))
    expect_failure("{letter_per_pixel} --check 22,8 --upright", 1, "{none_pass} {or_by_hand}")
  })
}

test "if its check marks pass several ways round, a sheet is only taken as it lies" with scenarios {
  with_tool(() => {
    discs = four_marks + [disc(50, 25, 8), disc(50, 105, 8), disc(50, 65, 8)]
    pair = "{letter_per_pixel} --check 50,25 --check 50,105"
    write_lettered(discs, each(0, 2))
    outcome = run_command("{pair} -o -")
    expect outcome.exit_code == 0 and not outcome.stderr.contains("turned")
    expect outcome.stdout == run_command("{letter_per_pixel} -o -").stdout

    write_lettered(discs, each(1, 3))
    unsure = "the check marks can't tell which way up the sheet is, so turn the photo upright"
    expect_failure(pair, 1, unsure)
    expect_failure("{letter_per_pixel} --check 50,65", 1, on_its_side)
  })
}

test "a sheet that only seems to lie on its side is written if check marks pass just as it lies"
    with scenarios {
  with_tool(() => {
    write_lettered(four_marks + [disc(8, 65, 8)])
    wide = "{letter_per_pixel} --sheet 130x100 --check 8,50"
    outcome = run_command("{wide} -o -")
    expect outcome.exit_code == 0 and not outcome.stderr.contains("turned")
    expect_failure("{wide} {by_hand}", 1, on_its_side)
  })
}

test "the margin is judged the way round that's used" with scenarios {
  with_tool(() => {
    // This sheet goes on for 25 mm below the last row of the photo's letters.
    long = "lettered --sheet 100x150 --printed 8,8 92,8 92,122 8,122 --px-per-mm 0.04 --check 22,8"
    write_lettered(four_marks + [disc(22, 8, 8)], each(0..4))
    outcome = run_command("{long} --margin 7.4 -o -")
    expect outcome.exit_code == 1 and outcome.stderr.contains("outside the photo")
    expect run_command("{long} --margin 7.5 -o -").stdout.ends_with("xxxyyyzzzwwwxxxyyyzzz")
  })
}

test "magnets inside the marks don't stop the run, even if it's upside down" with scenarios {
  with_tool(() => {
    write_lettered(four_marks + magnets + [disc(25, 75, 8)], 2)
    outcome = run_command("{letter_per_pixel} --margin 40 --check 25,75 -o -")
    expect outcome.exit_code == 0 and outcome.stdout == letters
    expect outcome.stderr.ends_with("sheet turned 180 degrees clockwise in the photo\n")
  })
}

test "magnets outside the marks don't stop the run, even if it's upside down" with scenarios {
  with_tool(() => {
    // Here the discs that other tests call magnets are the marks.
    inner = "lettered --sheet 100x130 --printed 18,18 82,18 82,112 18,112 --px-per-mm 0.04"
    write_lettered(four_marks + magnets + [disc(35, 75, 10)], each(0..4))
    outcome = run_command("{inner} --check 35,75 {each("", "--mark-size 10")} -o -")
    expect outcome.exit_code == 0 and outcome.stdout == letters
  })
}

test "takes twelve check marks, and no more" with scenarios {
  with_tool(() => {
    given = List.filled_by(13, i => "--check {2 * i + 1},5@{F64(2 * i - 4) / 10},0")
    expect run_command("{large} {given[..12].join(" ")} -o -").stdout == flat_photo
    outcome = run_command("{large} {given.join(" ")} -o -")
    expect outcome.exit_code == 2 and outcome.stderr.contains("--check may be given up to 12")
  })
}

table BadChecks | arguments: Str                                   | message: Str {
  no_check      | "--tolerance 0.5"                                | "--tolerance needs --check"
  zero          | "--check 9,9@0,0 --tolerance 0"                  | "--tolerance"
  negative      | "--check 9,9@0,0 --tolerance -1"                 | "--tolerance"
  one_number    | "--check 9@0,0"                                  | "--check has to be"
  no_place      | "--check 9,9@"                                   | "--check has to be"
  two_places    | "--check 9,9@0,0@1,1"                            | "--check has to be"
  not_a_number  | "--check 9,9@nan,0"                              | "--check has to be"
  off_sheet     | "--check -1,9@0,0"                               | "--check -1,9 is off the sheet"
  by_corner     | "--check 0.6,0.8@-0.44,-0.42"                    | "--check 0.6,0.8 has to be over twice the --tolerance from the mark at 0,0"
  by_another    | "--check 9,9@0,0 --check 9,13@1,1 --tolerance 2" | "--check 9,13 has to be over twice the --tolerance from the mark at 9,9"
}

test "refuses check marks that make no sense" (bad: BadChecks) with scenarios {
  with_tool(() => {
    outcome = run_command("{large} {bad.arguments} -o -")
    expect outcome.exit_code == 2 and outcome.stdout == ""
    expect outcome.stderr.starts_with("rectify: {bad.message}")
  })
}

test "never saves over the photo" with scenarios {
  with_tool(() => {
    expect run_command("{flat} --maxval 1 -o ./in")
      == CommandResult { exit_code: 2, stderr: "rectify: --out is the photo itself\n" }
    expect read_file("in") == flat_photo
  })
}

test "says so if the picture can't be saved" with scenarios {
  with_tool(() => {
    outcome = run_command("{flat} -o nowhere/out")
    expect outcome.exit_code == 3
    expect outcome.stderr.starts_with("rectify: the picture wasn't written: ")
  })
}

test "whatever fails, the file holds the old picture or the new one" with scenarios {
  with_tool(() => check_all_or_nothing("{flat} -o old"))
}

test "two runs that save to one file act as if one ran after the other" with scenarios {
  with_tool(() => check_concurrent("{flat} -o old", "{flat} --maxval 85 -o old"))
}

const flat_scale = "sheet 3 x 2 mm\nscale 1 px per mm\n"

test "saves the report over any older file, or prints it" with scenarios {
  with_tool(() => {
    expect run_command("{flat} -o out --report old") == CommandResult { stderr: flat_summary }
    expect read_file("out") == flat_photo and read_file("old") == flat_scale + flat_summary
    expect run_command("{flat} -o - --report new")
      == CommandResult { stdout: flat_photo, stderr: flat_summary }
    expect read_file("new") == flat_scale + flat_summary
    expect run_command("{flat} -o out --report -")
      == CommandResult { stdout: flat_scale + flat_summary, stderr: flat_summary }
  })
}

table Scales | arguments: Str                                 | sheet: Str          | scale: Str {
  zeros      | "--sheet 1.20x0.8 --px-per-mm 2.50"            | "1.2 x 0.8"         | "2.5 px per mm"
  tens       | "--sheet 300.0x200.00 --px-per-mm 0.010"       | "300 x 200"         | "0.01 px per mm"
  inches     | "--sheet 0.8x0.60 --dpi 100.0"                 | "0.8 x 0.6"         | "100 dpi"
  six_places | "--sheet 3.000001x2.05 --dpi 25.400001"        | "3.000001 x 2.05"   | "25.400001 dpi"
  extremes   | "--sheet 3000000x2000000 --px-per-mm 0.000001" | "3000000 x 2000000" | "0.000001 px per mm"
}

test "the report has the numbers that were given, without trailing zeros" (given: Scales)
    with scenarios {
  with_tool(() => {
    lines = "sheet {given.sheet} mm\nscale {given.scale}\n"
    expect run_command("in {given.arguments} --inset 0 {flat_marks} -o out --report -")
      == CommandResult { stdout: lines + flat_summary, stderr: flat_summary }
  })
}

test "the report has the check marks" with scenarios {
  with_tool(() => {
    command = "in --sheet 30x20 --inset 0 --dpi 10.0 {flat_marks} --check 10,10@0.53,0.54"
    summary =
      flat_summary.replace("3 x 2", "11 x 7") + "check mark 10,10 at 0.53,0.54: off by 0.500 mm\n"
    expect run_command("{command} -o out --report -")
      == CommandResult { stdout: "sheet 30 x 20 mm\nscale 10 dpi\n{summary}", stderr: summary }
  })
}

test "the report of a turned sheet gives its size upright" with scenarios {
  with_tool(() => {
    write_lettered(four_marks + [disc(22, 8, 8)], 1)
    outcome = run_command("{letter_per_pixel} --check 22,8 -o out --report -")
    expect outcome.exit_code == 0 and read_file("out") == letters
    expect outcome.stdout == """
      sheet 100 x 130 mm
      scale 0.04 px per mm
      wrote 4 x 5 pixels
      top left mark at 121.5,7.5: reprojection error 0.000000 px
      top right mark at 121.5,91.5: reprojection error 0.000000 px
      bottom right mark at 7.5,91.5: reprojection error 0.000000 px
      bottom left mark at 7.5,7.5: reprojection error 0.000000 px
      check mark 22,8 at 121.5,21.5: off by 0.000 mm
      sheet turned 90 degrees clockwise in the photo

      """
  })
}

test "any run is the same with a report, which gives its picture's size" (seed: u32)
    with scenarios {
  var rng = random.new(seed)
  scene = Scene.random(edit rng)
  command = "in {scene.options()} --upright --margin 1e9 --grid {1 + rng.below(20)}"
  with_tool(() => {
    outcome = run_command("{command} -o reported --report report")
    expect outcome == run_command("{command} -o alone")
    expect read_file_bytes("reported") == read_file_bytes("alone")
    if outcome.exit_code == 0 {
      header = ppm.read(read_file_bytes("reported") else panic("it was saved")).header
      lines = (read_file("report") else panic("it was saved")).lines()
      expect lines[2] == "wrote {header.width} x {header.height} pixels"
      expect lines[2..] == outcome.stderr.lines()
    } else {
      expect read_file("report") is none
    }
  })
}

test "never saves the report over the photo" with scenarios {
  with_tool(() => {
    expect run_command("{flat} -o out --report ./in")
      == CommandResult { exit_code: 2, stderr: "rectify: --report is the photo itself\n" }
    expect read_file("in") == flat_photo and read_file("out") is none
  })
}

test "there's no report if the picture can't be saved" with scenarios {
  with_tool(() => {
    outcome = run_command("{flat} -o nowhere/out --report {each("-", "new", "old")}")
    expect outcome.exit_code == 3 and outcome.stdout == ""
    expect outcome.stderr.starts_with("rectify: the picture wasn't written: ")
    expect read_file("new") is none and read_file("old") == "an older picture"
  })
}

test "the picture stays if the report can't be saved" with scenarios {
  with_tool(() => {
    write_file("locked/report", "an older report")
    main_host().edit_disk(disk => disk.denied.push("locked/report"))
    report_file =
      each("nowhere/report", "nowhere/../report", "old/report", "locked", "locked/report")
    for out in ["out", "-"] {
      outcome = run_command("{flat} -o {out} --report {report_file}")
      expect outcome.exit_code == 3
      expect outcome.stderr.starts_with("{flat_summary}rectify: the report wasn't written: ")
      expect (if out == "-" { outcome.stdout } else { read_file(out) else "" }) == flat_photo
    }
  })
}

const same_place = "--report and --out are the same place"

test "the picture and the report can't go to the same place" with scenarios {
  with_tool(() => {
    write_file("folder/file", "")
    (one, other) = each(
      ("-", "-"),
      ("-", "/dev/stdout"),
      ("new", "new"),
      ("new", "./new"),
      ("new", "/here/new"),
      ("new", "folder/../new"),
      ("old", "./old"),
      ("nowhere/new", "nowhere//new"),
    )
    for outputs in ["-o {one} --report {other}", "-o {other} --report {one}"] {
      expect run_command("{flat} {outputs}")
        == CommandResult { exit_code: 2, stderr: "rectify: {same_place}\n" }
    }

    expect read_file("new") is none and read_file("old") == "an older picture"
  })
}

test "the report may have the picture's name, in another folder" with scenarios {
  with_tool(() => {
    write_file("folder/file", "")
    expect run_command("{flat} -o new --report folder/new").exit_code == 0
    expect read_file("new") == flat_photo and read_file("folder/new") == flat_scale + flat_summary
  })
}

test "the report never replaces the picture on a disk that ignores case" with scenarios {
  with_tool(() => {
    main_host().edit_disk(disk => { disk.ignores_case = true })
    message = "rectify: the report wasn't written: {same_place}\n"
    expect run_command("{flat} -o new --report NEW")
      == CommandResult { exit_code: 3, stderr: flat_summary + message }
    expect read_file("new") == flat_photo
    expect run_command("{flat} -o new --report NEW")
      == CommandResult { exit_code: 2, stderr: "rectify: {same_place}\n" }
  })
}

test "whatever fails, a report is whole, and is never there without its picture" with scenarios {
  with_tool(() => {
    write_file("report", "an older report")
    var exit_code: Int? = none
    simulate(() => {
      exit_code = run_command("{flat} -o old --report report").exit_code
    })

    main_host().power_loss()
    if exit_code == 0 or read_file("report") != "an older report" {
      expect read_file("report") == flat_scale + flat_summary and read_file("old") == flat_photo
    }
  })
}

test "two runs that share a picture or a report act as if they took turns" with scenarios {
  with_tool(() => {
    outputs = each("-o old --report other", "-o other --report report")
    check_concurrent("{flat} -o old --report report", "{flat} --px-per-mm 2 {outputs}")
  })
}
