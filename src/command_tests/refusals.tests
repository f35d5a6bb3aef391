// Bad options, photos and corner marks, and sheets that reach too far.
import server/scenarios { run_command, write_file }
import ../testing/tool { expect_failure, flat, flat_photo, with_tool }

// The outer pixels come from the marks, which are at the photo's edge if `left` is -0.5.
fn cropped_scan(left: Str) -> Text {
  write_file("in", "P6\n23 15\n255\n{"m".repeat(23 * 15 * 3)}")
  "in --sheet 12x4 --inset 0.5 --px-per-mm 1 --marks {left},-0.5 22.5,-0.5 22.5,14.5 {left},14.5"
}

table BadOptions  | arguments: Str              | message: Str {
  two_resolutions | "--dpi 300"                 | "give either --dpi or --px-per-mm"
  two_layouts     | "--printed 0,0 3,0 3,2 0,2" | "give either --inset or --printed"
  no_pixels       | "--px-per-mm 0.4"           | "at that resolution, a side of the sheet is less than one pixel"
  wide_inset      | "--inset 1"                 | "the inset has to be less than half of the sheet's width and height"
  negative_inset  | "--inset -1"                | "a printed mark is off the sheet"
  thin_sheet      | "--sheet 300x2"             | "the printed marks are refused: three of them are nearly in a line"
  zero_resolution | "--px-per-mm 0"             | "--px-per-mm"
  flat_sheet      | "--sheet 3x0"               | "--sheet has to be a width and a height in millimetres"
  one_length      | "--sheet 3"                 | "--sheet has to be a width and a height in millimetres"
  one_coordinate  | "--marks 0 2,0 2,1 0,1"     | "--marks has to be X,Y for each mark"
  not_a_number    | "--marks nan,0 2,0 2,1 0,1" | "--marks has to be X,Y for each mark"
  negative_margin | "--margin -1"               | "--margin: can't be negative"
  zero_mark_size  | "--mark-size 0"             | "--mark-size"
  negative_size   | "--mark-size -8"            | "--mark-size"
  seven_places    | "--mark-size 8.0000001"     | "--mark-size"
  large_maxval    | "--maxval 65536"            | "--maxval"
}

test "refuses options that make no sense" (bad: BadOptions) with scenarios {
  with_tool(() => {
    outcome = run_command("{flat} {bad.arguments} -o -")
    expect outcome.exit_code == 2 and outcome.stdout == ""
    expect outcome.stderr.starts_with("rectify: {bad.message}")
  })
}

test "refuses a photo that it can't read" with scenarios {
  with_tool(() => {
    options = flat.trim_prefix("in ")
    expect_failure("missing {options}", 2, "\"missing\": no such file or folder")
    expect_failure(
      "plain {options}",
      2,
      "the photo can't be read: it isn't a binary PPM, which starts with P6",
    )
  })
}

test "refuses a photo that has a line break after its last sample" with scenarios {
  with_tool(() => {
    write_file("in", "{flat_photo}\n")
    expect_failure(flat, 2, "the photo can't be read: it goes on after its last sample")
  })
}

table BadMarks | places: Str       | reason: Str {
  in_line      | "0,0 1,0 2,0 0,1" | "three of them are nearly in a line"
  crossed      | "0,0 2,0 0,1 2,1" | "they would fold the sheet, since they don't go around it in turn"
  mirrored     | "0,0 0,1 2,1 2,0" | "they go anticlockwise, and have to go clockwise from the top left"
  turned       | "2,0 2,1 0,1 0,0" | "the first of them isn't the top left one"
}

test "refuses bad marks" (bad: BadMarks) with scenarios {
  with_tool(() => {
    expect_failure("{flat} --marks {bad.places}", 1, "the marks are refused: {bad.reason}")
  })
}

test "marks that start at the photo's top right are refused, and aren't reordered" with scenarios {
  with_tool(() => {
    expect_failure(
      "{flat} --marks 2.5,-0.5 2.5,1.5 -0.5,1.5 -0.5,-0.5",
      1,
      "the marks are refused: the first of them isn't the top left one",
    )
  })
}

test "refuses a sheet that reaches infinity, or past the margin" with scenarios {
  with_tool(() => {
    steep = "--sheet 30x30 --inset 10 --px-per-mm 1 --marks 0,0 4,0 2.2,1 1.8,1 --margin 1e300"
    expect_failure("in {steep}", 1, "the marks would send part of the sheet to infinity")

    shifted = "{flat} --marks 0.501,-0.5 3.501,-0.5 3.501,1.5 0.501,1.5"
    expect_failure(
      shifted,
      1,
      "the sheet reaches too far outside the photo (--margin 0.51 would allow it)",
    )
    expect run_command("{shifted} --margin 0.51 -o -").stdout == "P6\n3 2\n255\ndefghighimnopqrpqr"
  })
}

test "a wide margin doesn't let through a sheet that reaches infinity" with scenarios {
  with_tool(() => {
    steep = "--sheet 30x30 --inset 10 --px-per-mm 1 --marks 0,0 2,0 1.2,1 0.8,1 --margin 1000000"
    expect_failure("in {steep}", 1, "the marks would send part of the sheet to infinity")
  })
}

test "a source may be at the margin, or a millionth of a pixel past it" with scenarios {
  with_tool(() => {
    outcome = run_command("{cropped_scan(each("-0.5", "-0.500001"))} -o -")
    expect outcome.exit_code == 0 and outcome.stdout == "P6\n12 4\n255\n{"m".repeat(12 * 4 * 3)}"
  })
}

test "a source that's two millionths of a pixel past the margin is refused" with scenarios {
  with_tool(() => {
    message = "the sheet reaches too far outside the photo (--margin 0.01 would allow it)"
    expect_failure(cropped_scan("-0.500002"), 1, message)
  })
}
