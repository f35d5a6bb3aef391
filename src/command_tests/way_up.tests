// Sheets that seem to lie on their side, and those that check marks turn upright.
import random
import server/scenarios { CommandResult, run_command, write_file }
import ../testing/exact_model { Scene }
import ../testing/lettered {
  by_hand, four_marks, letter_per_pixel, lettered_sheet, letters, write_lettered,
}
import ../testing/pinhole { disc }
import ../testing/tool {
  expect_failure, flat, flat_photo, flat_summary, none_pass, or_by_hand, too_far, with_tool,
}

const wide_photo = "P6\n6 3\n255\naaabbbcccdddeeefffggghhhiiijjjkkklllmmmnnnooopppqqqrrr"

const tall_sheet =
  "in --sheet 2x3 --inset 0 --px-per-mm 1 --marks -0.5,-0.5 5.5,-0.5 5.5,2.5 -0.5,2.5"

const on_its_side = "the sheet seems to lie on its side, so turn the photo upright, or give --upright if it's only steeply tilted"

test "refuses a sheet that seems to lie on its side" with scenarios {
  with_tool(() => {
    expect_failure("{flat} --sheet 2x3", 1, on_its_side)
    write_file("in", wide_photo)
    expect_failure(tall_sheet, 1, on_its_side)
  })
}

test "a sheet on its side is refused when its marks are searched for" with scenarios {
  with_tool(() => {
    write_lettered(four_marks)
    expect_failure("{lettered_sheet} --sheet 130x100 {each("", "--mark-size 8")}", 1, on_its_side)
  })
}

test "a sheet that seems to lie on its side is written if it's said to be upright" with scenarios {
  with_tool(() => {
    write_file("in", wide_photo)
    outcome = run_command("{tall_sheet} --upright -o -")
    expect outcome.exit_code == 0 and outcome.stdout == "P6\n2 3\n255\nbbbeeehhhkkknnnqqq"
    expect outcome.stderr.ends_with(
      "bottom left mark at -0.5,2.5: reprojection error 0.000000 px\n"
    )
    write_file("in", flat_photo)
    expect run_command("{flat} --mark-size 6 --upright -o -")
      == CommandResult { stdout: flat_photo, stderr: flat_summary }
  })
}

test "any sheet that seems to lie on its side needs --upright, which changes nothing else" (
  seed: u32,
) with scenarios {
  var rng = random.new(seed)
  scene = Scene.random(edit rng)
  command = "in {scene.options()} --maxval 100 --margin {rng.below(200)} -o -"
  with_tool(() => {
    upright = run_command("{command} --upright")
    expect not upright.stderr.contains("on its side")
    if upright.exit_code == 0 and scene.sideways_stretch() > 1.3 {
      expect run_command(command)
        == CommandResult { exit_code: 1, stderr: "rectify: {on_its_side}\n" }
    } else {
      expect run_command(command) == upright
    }
  })
}

test "a sheet on its side that's refused for another reason keeps that reason" with scenarios {
  with_tool(() => {
    outside = "the sheet reaches too far outside the photo (--margin 1.59 would allow it)"
    expect_failure(tall_sheet, 1, outside)
    write_file("in", wide_photo)
    no_pixels = "at that resolution, a side of the sheet is less than one pixel"
    expect_failure("{tall_sheet} --px-per-mm 0.4", 2, no_pixels)
    expect run_command("{tall_sheet} -o in")
      == CommandResult { exit_code: 2, stderr: "rectify: --out is the photo itself\n" }
  })
}

test "a check mark that fails comes after every refusal but the sideways one" with scenarios {
  with_tool(() => {
    failing = "{tall_sheet} --check 1,1.5@0,0"
    outside = "the sheet reaches too far outside the photo (--margin 1.59 would allow it)"
    expect_failure(failing, 1, outside)
    write_file("in", wide_photo)
    expect run_command("{failing} -o in")
      == CommandResult { exit_code: 2, stderr: "rectify: --out is the photo itself\n" }
    expect_failure(failing, 1, "check mark 1,1.5 is off by 1.302 mm, {too_far}")
    expect_failure("{tall_sheet} --check 1,1.5@2.5,1", 1, on_its_side)
  })
}

test "a sheet whose check marks pass just one way round comes out upright" with scenarios {
  with_tool(() => {
    (turns, top_left, check, ending) = each(
      (0, "7.5,7.5", "21.5,7.5", ""),
      (1, "121.5,7.5", "121.5,21.5", "sheet turned 90 degrees clockwise in the photo\n"),
      (2, "91.5,121.5", "77.5,121.5", "sheet turned 180 degrees clockwise in the photo\n"),
      (3, "7.5,91.5", "7.5,77.5", "sheet turned 270 degrees clockwise in the photo\n"),
    )
    write_lettered(four_marks + [disc(22, 8, 8)], turns)
    outcome =
      run_command("{letter_per_pixel} --check {each("22,8", "22,8@{check}")} --mark-size 8 -o -")
    expect outcome.exit_code == 0 and outcome.stdout == letters
    expect outcome.stderr.lines()[1].starts_with("top left mark at {top_left}:")
    expect outcome.stderr.count("reprojection error 0.000000 px") == 4
    expect outcome.stderr.ends_with("px\ncheck mark 22,8 at {check}: off by 0.000 mm\n{ending}")
  })
}

test "a sheet that's said to be upright isn't turned" with scenarios {
  with_tool(() => {
    write_lettered(four_marks + [disc(22, 8, 8)], each(1..4))
    expect_failure("{letter_per_pixel} --check 22,8 --upright", 1, "{none_pass} {or_by_hand}")
  })
}

test "if its check marks pass several ways round, a sheet is only taken as it lies" with scenarios {
  with_tool(() => {
    discs = four_marks + [disc(50, 25, 8), disc(50, 105, 8), disc(50, 65, 8)]
    pair = "{letter_per_pixel} --check 50,25 --check 50,105"
    write_lettered(discs, each(0, 2))
    outcome = run_command("{pair} -o -")
    expect outcome.exit_code == 0 and not outcome.stderr.contains("turned")
    expect outcome.stdout == run_command("{letter_per_pixel} -o -").stdout

    write_lettered(discs, each(1, 3))
    unsure = "the check marks can't tell which way up the sheet is, so turn the photo upright"
    expect_failure(pair, 1, unsure)
    expect_failure("{letter_per_pixel} --check 50,65", 1, on_its_side)
  })
}

test "a sheet that only seems to lie on its side is written if check marks pass just as it lies"
    with scenarios {
  with_tool(() => {
    write_lettered(four_marks + [disc(8, 65, 8)])
    wide = "{letter_per_pixel} --sheet 130x100 --check 8,50"
    outcome = run_command("{wide} -o -")
    expect outcome.exit_code == 0 and not outcome.stderr.contains("turned")
    expect_failure("{wide} {by_hand}", 1, on_its_side)
  })
}

test "the margin is judged the way round that's used" with scenarios {
  with_tool(() => {
    // This sheet goes on for 25 mm below the last row of the photo's letters.
    long = "lettered --sheet 100x150 --printed 8,8 92,8 92,122 8,122 --px-per-mm 0.04 --check 22,8"
    write_lettered(four_marks + [disc(22, 8, 8)], each(0..4))
    outcome = run_command("{long} --margin 7.4 -o -")
    expect outcome.exit_code == 1 and outcome.stderr.contains("outside the photo")
    expect run_command("{long} --margin 7.5 -o -").stdout.ends_with("xxxyyyzzzwwwxxxyyyzzz")
  })
}
