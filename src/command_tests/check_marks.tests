// Check marks: giving them, measuring them, and how they help the search.
import server/scenarios { CommandResult, run_command }
import ../testing/lettered {
  by_hand, four_marks, letter_per_pixel, lettered_sheet, letters, magnets, three_marks,
  write_lettered,
}
import ../testing/pinhole { disc }
import ../testing/tool {
  expect_failure, flat_marks, flat_photo, flat_summary, none_pass, or_by_hand, too_far, with_tool,
}

// The photo at a tenth of a pixel to the millimetre, and then as if it were tilted.
const large = "in --sheet 30x20 --inset 0 --px-per-mm 0.1 {flat_marks}"

const tilted = "{large} --marks 0,-0.5 2,-0.5 2.5,1.5 -0.5,1.5"

test "takes twelve check marks, and no more" with scenarios {
  with_tool(() => {
    given = List.filled_by(13, i => "--check {2 * i + 1},5@{F64(2 * i - 4) / 10},0")
    expect run_command("{large} {given[..12].join(" ")} -o -").stdout == flat_photo
    outcome = run_command("{large} {given.join(" ")} -o -")
    expect outcome.exit_code == 2 and outcome.stderr.contains("--check may be given up to 12")
  })
}

table BadChecks | arguments: Str                                   | message: Str {
  no_check      | "--tolerance 0.5"                                | "--tolerance needs --check"
  zero          | "--check 9,9@0,0 --tolerance 0"                  | "--tolerance"
  negative      | "--check 9,9@0,0 --tolerance -1"                 | "--tolerance"
  one_number    | "--check 9@0,0"                                  | "--check has to be"
  no_place      | "--check 9,9@"                                   | "--check has to be"
  two_places    | "--check 9,9@0,0@1,1"                            | "--check has to be"
  not_a_number  | "--check 9,9@nan,0"                              | "--check has to be"
  off_sheet     | "--check -1,9@0,0"                               | "--check -1,9 is off the sheet"
  by_corner     | "--check 0.6,0.8@-0.44,-0.42"                    | "--check 0.6,0.8 has to be over twice the --tolerance from the mark at 0,0"
  by_another    | "--check 9,9@0,0 --check 9,13@1,1 --tolerance 2" | "--check 9,13 has to be over twice the --tolerance from the mark at 9,9"
}

test "refuses check marks that make no sense" (bad: BadChecks) with scenarios {
  with_tool(() => {
    outcome = run_command("{large} {bad.arguments} -o -")
    expect outcome.exit_code == 2 and outcome.stdout == ""
    expect outcome.stderr.starts_with("rectify: {bad.message}")
  })
}

test "reports each check mark after the corners, and makes the same picture" with scenarios {
  with_tool(() => {
    lines = "check mark 10,10 at 0.53,0.54: off by 0.500 mm\n"
      + "check mark 5,2.5 at 0,-0.25: off by 0.000 mm\n"
    expect run_command("{large} --check 10,10@0.53,0.54 --check 5,2.5@0,-0.25 -o -")
      == CommandResult { stdout: flat_photo, stderr: flat_summary + lines }
  })
}

test "the first check mark that fails refuses the run" with scenarios {
  with_tool(() => {
    expect_failure(
      "{tilted} --check 15,10@1,0.3 --check 6,5@0.35,-0.11 --check 9,9@2,1 --tolerance 0.25",
      1,
      "check mark 6,5 is off by 0.350 mm, {too_far}",
    )
    expect_failure(
      "{large} --check 10,10@0.5501,0.5",
      1,
      "check mark 10,10 is off by 0.501 mm, {too_far}",
    )
  })
}

test "a check mark that's given on or beyond the horizon fails" with scenarios {
  with_tool(() => {
    expect_failure(
      "{tilted} --check 15,10@1,{each("-4.5", "-4.6", "-1e10")}",
      1,
      "check mark 15,10 can't be measured, since its place in the photo is on or beyond the horizon",
    )
  })
}

test "a check mark is searched for, whether or not the corners are" with scenarios {
  with_tool(() => {
    write_lettered(four_marks + [disc(25, 75, 8)])
    command = "{lettered_sheet} {each("", by_hand)} -o -"
    plain = run_command(command)
    lines = "check mark 25,75.25 at 24.5,74.5: off by 0.250 mm\n"
      + "check mark 60,40 at 59.5,39.5: off by 0.000 mm\n"
    expect run_command("{command} --check 25,75.25 --check 60,40@59.5,39.5")
      == CommandResult { stdout: plain.stdout, stderr: plain.stderr + lines }
  })
}

test "with the corners given, says why a check mark that's searched for fails" with scenarios {
  with_tool(() => {
    command = "{lettered_sheet} {by_hand} --check 25,75"
    write_lettered(four_marks)
    expect_failure(command, 1, "check mark 25,75 can't be measured, since no spot was found for it")

    write_lettered(four_marks + [disc(25, 75, 10)])
    expect run_command("{command} -o out").exit_code == 0
    expect_failure(
      "{command} --mark-size 8",
      1,
      "check mark 25,75 can't be measured, since no spot of --mark-size was found for it",
    )

    // The sheet is upside down, but marks that are given are never reordered.
    write_lettered(four_marks + [disc(75, 55, 8)])
    expect_failure(command, 1, "check mark 25,75 is off by 53.852 mm, {too_far}")
  })
}

test "a check mark keeps a berry from standing in for a hidden mark" with scenarios {
  with_tool(() => {
    write_lettered(three_marks + [disc(11, 120, 8), disc(25, 75, 8)])
    expect run_command("{lettered_sheet} --mark-size 8 -o out").exit_code == 0
    command = "{lettered_sheet} --check {each("25,75", "25,75@24.5,74.5")}"
    expect_failure(command, 1, "{none_pass} {or_by_hand}")
    expect_failure("{command} --mark-size 8", 1, "{none_pass} --mark-size, {or_by_hand}")
  })
}

test "magnets are no rival unless the check marks pass by them too" with scenarios {
  with_tool(() => {
    write_lettered(four_marks + magnets + [disc(25, 75, 8), disc(50, 65, 8)])
    outcome = run_command("{lettered_sheet} --check 25,75 -o out")
    expect outcome.exit_code == 0 and outcome.stderr.contains("top left mark at 7.5,7.5")
    expect_failure(
      "{lettered_sheet} --check 50,65",
      1,
      "the marks could be at 7.5,7.5 91.5,7.5 91.5,121.5 7.5,121.5 "
        + "or at 17.5,17.5 81.5,17.5 81.5,111.5 17.5,111.5, so give them with --marks",
    )
  })
}

test "magnets inside the marks don't stop the run, even if it's upside down" with scenarios {
  with_tool(() => {
    write_lettered(four_marks + magnets + [disc(25, 75, 8)], 2)
    outcome = run_command("{letter_per_pixel} --margin 40 --check 25,75 -o -")
    expect outcome.exit_code == 0 and outcome.stdout == letters
    expect outcome.stderr.ends_with("sheet turned 180 degrees clockwise in the photo\n")
  })
}

test "magnets outside the marks don't stop the run, even if it's upside down" with scenarios {
  with_tool(() => {
    // Here the discs that other tests call magnets are the marks.
    inner = "lettered --sheet 100x130 --printed 18,18 82,18 82,112 18,112 --px-per-mm 0.04"
    write_lettered(four_marks + magnets + [disc(35, 75, 10)], each(0..4))
    outcome = run_command("{inner} --check 35,75 {each("", "--mark-size 10")} -o -")
    expect outcome.exit_code == 0 and outcome.stdout == letters
  })
}
