// These tests run the real main on a simulated machine.
import random
import server/scenarios {
  CommandResult, check_all_or_nothing, check_concurrent, main_host, read_file, read_file_bytes,
  run_command, write_file,
}
import ./ppm
import ./testing/exact_model { Scene }
import ./testing/lettered {
  by_hand, four_marks, letter_per_pixel, lettered_sheet, letters, write_lettered,
}
import ./testing/pinhole { disc, sheet }
import ./testing/tool {
  expect_failure, flat, flat_marks, flat_photo, flat_scale, flat_summary, none_pass, or_by_hand,
  too_far, with_tool,
}

const wide_photo = "P6\n6 3\n255\naaabbbcccdddeeefffggghhhiiijjjkkklllmmmnnnooopppqqqrrr"

const tall_sheet =
  "in --sheet 2x3 --inset 0 --px-per-mm 1 --marks -0.5,-0.5 5.5,-0.5 5.5,2.5 -0.5,2.5"

const on_its_side = "the sheet seems to lie on its side, so turn the photo upright, or give --upright if it's only steeply tilted"

test "refuses a sheet that seems to lie on its side" with scenarios {
  with_tool(() => {
    expect_failure("{flat} --sheet 2x3", 1, on_its_side)
    write_file("in", wide_photo)
    expect_failure(tall_sheet, 1, on_its_side)
  })
}

test "a sheet that seems to lie on its side is written if it's said to be upright" with scenarios {
  with_tool(() => {
    write_file("in", wide_photo)
    outcome = run_command("{tall_sheet} --upright -o -")
    expect outcome.exit_code == 0 and outcome.stdout == "P6\n2 3\n255\nbbbeeehhhkkknnnqqq"
    expect outcome.stderr.ends_with(
      "bottom left mark at -0.5,2.5: reprojection error 0.000000 px\n"
    )
    write_file("in", flat_photo)
    expect run_command("{flat} --mark-size 6 --upright -o -")
      == CommandResult { stdout: flat_photo, stderr: flat_summary }
  })
}

test "a sheet on its side is refused when its marks are searched for" with scenarios {
  with_tool(() => {
    write_lettered(four_marks)
    expect_failure("{lettered_sheet} --sheet 130x100 {each("", "--mark-size 8")}", 1, on_its_side)
  })
}

test "a sheet on its side that's refused for another reason keeps that reason" with scenarios {
  with_tool(() => {
    outside = "the sheet reaches too far outside the photo (--margin 1.59 would allow it)"
    expect_failure(tall_sheet, 1, outside)
    write_file("in", wide_photo)
    no_pixels = "at that resolution, a side of the sheet is less than one pixel"
    expect_failure("{tall_sheet} --px-per-mm 0.4", 2, no_pixels)
    expect run_command("{tall_sheet} -o in")
      == CommandResult { exit_code: 2, stderr: "rectify: --out is the photo itself\n" }
  })
}

test "any sheet that seems to lie on its side needs --upright, which changes nothing else" (
  seed: u32,
) with scenarios {
  var rng = random.new(seed)
  scene = Scene.random(edit rng)
  command = "in {scene.options()} --maxval 100 --margin {rng.below(200)} -o -"
  with_tool(() => {
    upright = run_command("{command} --upright")
    expect not upright.stderr.contains("on its side")
    if upright.exit_code == 0 and scene.sideways_stretch() > 1.3 {
      expect run_command(command)
        == CommandResult { exit_code: 1, stderr: "rectify: {on_its_side}\n" }
    } else {
      expect run_command(command) == upright
    }
  })
}

test "a check mark that fails comes after every refusal but the sideways one" with scenarios {
  with_tool(() => {
    failing = "{tall_sheet} --check 1,1.5@0,0"
    outside = "the sheet reaches too far outside the photo (--margin 1.59 would allow it)"
    expect_failure(failing, 1, outside)
    write_file("in", wide_photo)
    expect run_command("{failing} -o in")
      == CommandResult { exit_code: 2, stderr: "rectify: --out is the photo itself\n" }
    expect_failure(failing, 1, "check mark 1,1.5 is off by 1.302 mm, {too_far}")
    expect_failure("{tall_sheet} --check 1,1.5@2.5,1", 1, on_its_side)
  })
}

test "a sheet whose check marks pass just one way round comes out upright" with scenarios {
  with_tool(() => {
    (turns, top_left, check, ending) = each(
      (0, "7.5,7.5", "21.5,7.5", ""),
      (1, "121.5,7.5", "121.5,21.5", "sheet turned 90 degrees clockwise in the photo\n"),
      (2, "91.5,121.5", "77.5,121.5", "sheet turned 180 degrees clockwise in the photo\n"),
      (3, "7.5,91.5", "7.5,77.5", "sheet turned 270 degrees clockwise in the photo\n"),
    )
    write_lettered(four_marks + [disc(22, 8, 8)], turns)
    outcome =
      run_command("{letter_per_pixel} --check {each("22,8", "22,8@{check}")} --mark-size 8 -o -")
    expect outcome.exit_code == 0 and outcome.stdout == letters
    expect outcome.stderr.lines()[1].starts_with("top left mark at {top_left}:")
    expect outcome.stderr.count("reprojection error 0.000000 px") == 4
    expect outcome.stderr.ends_with("px\ncheck mark 22,8 at {check}: off by 0.000 mm\n{ending}")
  })
}

test "a sheet that's said to be upright isn't turned" with scenarios {
  with_tool(() => {
    write_lettered(four_marks + [disc(22, 8, 8)], each(1..4))
    expect_failure("{letter_per_pixel} --check 22,8 --upright", 1, "{none_pass} {or_by_hand}")
  })
}

test "if its check marks pass several ways round, a sheet is only taken as it lies" with scenarios {
  with_tool(() => {
    discs = four_marks + [disc(50, 25, 8), disc(50, 105, 8), disc(50, 65, 8)]
    pair = "{letter_per_pixel} --check 50,25 --check 50,105"
    write_lettered(discs, each(0, 2))
    outcome = run_command("{pair} -o -")
    expect outcome.exit_code == 0 and not outcome.stderr.contains("turned")
    expect outcome.stdout == run_command("{letter_per_pixel} -o -").stdout

    write_lettered(discs, each(1, 3))
    unsure = "the check marks can't tell which way up the sheet is, so turn the photo upright"
    expect_failure(pair, 1, unsure)
    expect_failure("{letter_per_pixel} --check 50,65", 1, on_its_side)
  })
}

test "a sheet that only seems to lie on its side is written if check marks pass just as it lies"
    with scenarios {
  with_tool(() => {
    write_lettered(four_marks + [disc(8, 65, 8)])
    wide = "{letter_per_pixel} --sheet 130x100 --check 8,50"
    outcome = run_command("{wide} -o -")
    expect outcome.exit_code == 0 and not outcome.stderr.contains("turned")
    expect_failure("{wide} {by_hand}", 1, on_its_side)
  })
}

test "the margin is judged the way round that's used" with scenarios {
  with_tool(() => {
    // This sheet goes on for 25 mm below the last row of the photo's letters.
    long = "lettered --sheet 100x150 --printed 8,8 92,8 92,122 8,122 --px-per-mm 0.04 --check 22,8"
    write_lettered(four_marks + [disc(22, 8, 8)], each(0..4))
    outcome = run_command("{long} --margin 7.4 -o -")
    expect outcome.exit_code == 1 and outcome.stderr.contains("outside the photo")
    expect run_command("{long} --margin 7.5 -o -").stdout.ends_with("xxxyyyzzzwwwxxxyyyzzz")
  })
}

test "never saves over the photo" with scenarios {
  with_tool(() => {
    expect run_command("{flat} --maxval 1 -o ./in")
      == CommandResult { exit_code: 2, stderr: "rectify: --out is the photo itself\n" }
    expect read_file("in") == flat_photo
  })
}

test "says so if the picture can't be saved" with scenarios {
  with_tool(() => {
    outcome = run_command("{flat} -o nowhere/out")
    expect outcome.exit_code == 3
    expect outcome.stderr.starts_with("rectify: the picture wasn't written: ")
  })
}

test "whatever fails, the file holds the old picture or the new one" with scenarios {
  with_tool(() => check_all_or_nothing("{flat} -o old"))
}

test "two runs that save to one file act as if one ran after the other" with scenarios {
  with_tool(() => check_concurrent("{flat} -o old", "{flat} --maxval 85 -o old"))
}

test "saves the report over any older file, or prints it" with scenarios {
  with_tool(() => {
    expect run_command("{flat} -o out --report old") == CommandResult { stderr: flat_summary }
    expect read_file("out") == flat_photo and read_file("old") == flat_scale + flat_summary
    expect run_command("{flat} -o - --report new")
      == CommandResult { stdout: flat_photo, stderr: flat_summary }
    expect read_file("new") == flat_scale + flat_summary
    expect run_command("{flat} -o out --report -")
      == CommandResult { stdout: flat_scale + flat_summary, stderr: flat_summary }
  })
}

table Scales | arguments: Str                                 | sheet: Str          | scale: Str {
  zeros      | "--sheet 1.20x0.8 --px-per-mm 2.50"            | "1.2 x 0.8"         | "2.5 px per mm"
  tens       | "--sheet 300.0x200.00 --px-per-mm 0.010"       | "300 x 200"         | "0.01 px per mm"
  inches     | "--sheet 0.8x0.60 --dpi 100.0"                 | "0.8 x 0.6"         | "100 dpi"
  six_places | "--sheet 3.000001x2.05 --dpi 25.400001"        | "3.000001 x 2.05"   | "25.400001 dpi"
  extremes   | "--sheet 3000000x2000000 --px-per-mm 0.000001" | "3000000 x 2000000" | "0.000001 px per mm"
}

test "the report has the numbers that were given, without trailing zeros" (given: Scales)
    with scenarios {
  with_tool(() => {
    lines = "sheet {given.sheet} mm\nscale {given.scale}\n"
    expect run_command("in {given.arguments} --inset 0 {flat_marks} -o out --report -")
      == CommandResult { stdout: lines + flat_summary, stderr: flat_summary }
  })
}

test "the report has the check marks" with scenarios {
  with_tool(() => {
    command = "in --sheet 30x20 --inset 0 --dpi 10.0 {flat_marks} --check 10,10@0.53,0.54"
    summary =
      flat_summary.replace("3 x 2", "11 x 7") + "check mark 10,10 at 0.53,0.54: off by 0.500 mm\n"
    expect run_command("{command} -o out --report -")
      == CommandResult { stdout: "sheet 30 x 20 mm\nscale 10 dpi\n{summary}", stderr: summary }
  })
}

test "the report of a turned sheet gives its size upright" with scenarios {
  with_tool(() => {
    write_lettered(four_marks + [disc(22, 8, 8)], 1)
    outcome = run_command("{letter_per_pixel} --check 22,8 -o out --report -")
    expect outcome.exit_code == 0 and read_file("out") == letters
    expect outcome.stdout == """
      sheet 100 x 130 mm
      scale 0.04 px per mm
      wrote 4 x 5 pixels
      top left mark at 121.5,7.5: reprojection error 0.000000 px
      top right mark at 121.5,91.5: reprojection error 0.000000 px
      bottom right mark at 7.5,91.5: reprojection error 0.000000 px
      bottom left mark at 7.5,7.5: reprojection error 0.000000 px
      check mark 22,8 at 121.5,21.5: off by 0.000 mm
      sheet turned 90 degrees clockwise in the photo

      """
  })
}

test "any run is the same with a report, which gives its picture's size" (seed: u32)
    with scenarios {
  var rng = random.new(seed)
  scene = Scene.random(edit rng)
  command = "in {scene.options()} --upright --margin 1e9 --grid {1 + rng.below(20)}"
  with_tool(() => {
    outcome = run_command("{command} -o reported --report report")
    expect outcome == run_command("{command} -o alone")
    expect read_file_bytes("reported") == read_file_bytes("alone")
    if outcome.exit_code == 0 {
      header = ppm.read(read_file_bytes("reported") else panic("it was saved")).header
      lines = (read_file("report") else panic("it was saved")).lines()
      expect lines[2] == "wrote {header.width} x {header.height} pixels"
      expect lines[2..] == outcome.stderr.lines()
    } else {
      expect read_file("report") is none
    }
  })
}

test "never saves the report over the photo" with scenarios {
  with_tool(() => {
    expect run_command("{flat} -o out --report ./in")
      == CommandResult { exit_code: 2, stderr: "rectify: --report is the photo itself\n" }
    expect read_file("in") == flat_photo and read_file("out") is none
  })
}

test "there's no report if the picture can't be saved" with scenarios {
  with_tool(() => {
    outcome = run_command("{flat} -o nowhere/out --report {each("-", "new", "old")}")
    expect outcome.exit_code == 3 and outcome.stdout == ""
    expect outcome.stderr.starts_with("rectify: the picture wasn't written: ")
    expect read_file("new") is none and read_file("old") == "an older picture"
  })
}

test "the picture stays if the report can't be saved" with scenarios {
  with_tool(() => {
    write_file("locked/report", "an older report")
    main_host().edit_disk(disk => disk.denied.push("locked/report"))
    report_file =
      each("nowhere/report", "nowhere/../report", "old/report", "locked", "locked/report")
    for out in ["out", "-"] {
      outcome = run_command("{flat} -o {out} --report {report_file}")
      expect outcome.exit_code == 3
      expect outcome.stderr.starts_with("{flat_summary}rectify: the report wasn't written: ")
      expect (if out == "-" { outcome.stdout } else { read_file(out) else "" }) == flat_photo
    }
  })
}

const same_place = "--report and --out are the same place"

test "the picture and the report can't go to the same place" with scenarios {
  with_tool(() => {
    write_file("folder/file", "")
    (one, other) = each(
      ("-", "-"),
      ("-", "/dev/stdout"),
      ("new", "new"),
      ("new", "./new"),
      ("new", "/here/new"),
      ("new", "folder/../new"),
      ("old", "./old"),
      ("nowhere/new", "nowhere//new"),
    )
    for outputs in ["-o {one} --report {other}", "-o {other} --report {one}"] {
      expect run_command("{flat} {outputs}")
        == CommandResult { exit_code: 2, stderr: "rectify: {same_place}\n" }
    }

    expect read_file("new") is none and read_file("old") == "an older picture"
  })
}

test "the report may have the picture's name, in another folder" with scenarios {
  with_tool(() => {
    write_file("folder/file", "")
    expect run_command("{flat} -o new --report folder/new").exit_code == 0
    expect read_file("new") == flat_photo and read_file("folder/new") == flat_scale + flat_summary
  })
}

test "the report never replaces the picture on a disk that ignores case" with scenarios {
  with_tool(() => {
    main_host().edit_disk(disk => { disk.ignores_case = true })
    message = "rectify: the report wasn't written: {same_place}\n"
    expect run_command("{flat} -o new --report NEW")
      == CommandResult { exit_code: 3, stderr: flat_summary + message }
    expect read_file("new") == flat_photo
    expect run_command("{flat} -o new --report NEW")
      == CommandResult { exit_code: 2, stderr: "rectify: {same_place}\n" }
  })
}

test "whatever fails, a report is whole, and is never there without its picture" with scenarios {
  with_tool(() => {
    write_file("report", "an older report")
    var exit_code: Int? = none
    simulate(() => {
      exit_code = run_command("{flat} -o old --report report").exit_code
    })

    main_host().power_loss()
    if exit_code == 0 or read_file("report") != "an older report" {
      expect read_file("report") == flat_scale + flat_summary and read_file("old") == flat_photo
    }
  })
}

test "two runs that share a picture or a report act as if they took turns" with scenarios {
  with_tool(() => {
    outputs = each("-o old --report other", "-o other --report report")
    check_concurrent("{flat} -o old --report report", "{flat} --px-per-mm 2 {outputs}")
  })
}
