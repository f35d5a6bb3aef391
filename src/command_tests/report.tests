// What --report saves.
import random
import server/scenarios { CommandResult, read_file, read_file_bytes, run_command }
import ../ppm
import ../testing/exact_model { Scene }
import ../testing/lettered { four_marks, letter_per_pixel, letters, write_lettered }
import ../testing/pinhole { disc, sheet }
import ../testing/tool { flat, flat_marks, flat_photo, flat_scale, flat_summary, with_tool }

test "saves the report over any older file, or prints it" with scenarios {
  with_tool(() => {
    expect run_command("{flat} -o out --report old") == CommandResult { stderr: flat_summary }
    expect read_file("out") == flat_photo and read_file("old") == flat_scale + flat_summary
    expect run_command("{flat} -o - --report new")
      == CommandResult { stdout: flat_photo, stderr: flat_summary }
    expect read_file("new") == flat_scale + flat_summary
    expect run_command("{flat} -o out --report -")
      == CommandResult { stdout: flat_scale + flat_summary, stderr: flat_summary }
  })
}

table Scales | arguments: Str                                 | sheet: Str          | scale: Str {
  zeros      | "--sheet 1.20x0.8 --px-per-mm 2.50"            | "1.2 x 0.8"         | "2.5 px per mm"
  tens       | "--sheet 300.0x200.00 --px-per-mm 0.010"       | "300 x 200"         | "0.01 px per mm"
  inches     | "--sheet 0.8x0.60 --dpi 100.0"                 | "0.8 x 0.6"         | "100 dpi"
  six_places | "--sheet 3.000001x2.05 --dpi 25.400001"        | "3.000001 x 2.05"   | "25.400001 dpi"
  extremes   | "--sheet 3000000x2000000 --px-per-mm 0.000001" | "3000000 x 2000000" | "0.000001 px per mm"
}

test "the report has the numbers that were given, without trailing zeros" (given: Scales)
    with scenarios {
  with_tool(() => {
    lines = "sheet {given.sheet} mm\nscale {given.scale}\n"
    expect run_command("in {given.arguments} --inset 0 {flat_marks} -o out --report -")
      == CommandResult { stdout: lines + flat_summary, stderr: flat_summary }
  })
}

test "the report has the check marks" with scenarios {
  with_tool(() => {
    command = "in --sheet 30x20 --inset 0 --dpi 10.0 {flat_marks} --check 10,10@0.53,0.54"
    summary =
      flat_summary.replace("3 x 2", "11 x 7") + "check mark 10,10 at 0.53,0.54: off by 0.500 mm\n"
    expect run_command("{command} -o out --report -")
      == CommandResult { stdout: "sheet 30 x 20 mm\nscale 10 dpi\n{summary}", stderr: summary }
  })
}

test "the report of a turned sheet gives its size upright" with scenarios {
  with_tool(() => {
    write_lettered(four_marks + [disc(22, 8, 8)], 1)
    outcome = run_command("{letter_per_pixel} --check 22,8 -o out --report -")
    expect outcome.exit_code == 0 and read_file("out") == letters
    expect outcome.stdout == """
      sheet 100 x 130 mm
      scale 0.04 px per mm
      wrote 4 x 5 pixels
      top left mark at 121.5,7.5: reprojection error 0.000000 px
      top right mark at 121.5,91.5: reprojection error 0.000000 px
      bottom right mark at 7.5,91.5: reprojection error 0.000000 px
      bottom left mark at 7.5,7.5: reprojection error 0.000000 px
      check mark 22,8 at 121.5,21.5: off by 0.000 mm
      sheet turned 90 degrees clockwise in the photo

      """
  })
}

test "any run is the same with a report, which gives its picture's size" (seed: u32)
    with scenarios {
  var rng = random.new(seed)
  scene = Scene.random(edit rng)
  command = "in {scene.options()} --upright --margin 1e9 --grid {1 + rng.below(20)}"
  with_tool(() => {
    outcome = run_command("{command} -o reported --report report")
    expect outcome == run_command("{command} -o alone")
    expect read_file_bytes("reported") == read_file_bytes("alone")
    if outcome.exit_code == 0 {
      header = ppm.read(read_file_bytes("reported") else panic("it was saved")).header
      lines = (read_file("report") else panic("it was saved")).lines()
      expect lines[2] == "wrote {header.width} x {header.height} pixels"
      expect lines[2..] == outcome.stderr.lines()
    } else {
      expect read_file("report") is none
    }
  })
}
