// Outputs that would land on the photo or each other, can't be written, or are shared by two runs.
import server/scenarios {
  CommandResult, check_all_or_nothing, check_concurrent, main_host, read_file, run_command,
  write_file,
}
import ../testing/tool { flat, flat_photo, flat_scale, flat_summary, with_tool }

const same_place = "--report and --out are the same place"

test "never saves over the photo" with scenarios {
  with_tool(() => {
    expect run_command("{flat} --maxval 1 -o ./in")
      == CommandResult { exit_code: 2, stderr: "rectify: --out is the photo itself\n" }
    expect read_file("in") == flat_photo
  })
}

test "never saves the report over the photo" with scenarios {
  with_tool(() => {
    expect run_command("{flat} -o out --report ./in")
      == CommandResult { exit_code: 2, stderr: "rectify: --report is the photo itself\n" }
    expect read_file("in") == flat_photo and read_file("out") is none
  })
}

test "the picture and the report can't go to the same place" with scenarios {
  with_tool(() => {
    write_file("folder/file", "")
    (one, other) = each(
      ("-", "-"),
      ("-", "/dev/stdout"),
      ("new", "new"),
      ("new", "./new"),
      ("new", "/here/new"),
      ("new", "folder/../new"),
      ("old", "./old"),
      ("nowhere/new", "nowhere//new"),
    )
    for outputs in ["-o {one} --report {other}", "-o {other} --report {one}"] {
      expect run_command("{flat} {outputs}")
        == CommandResult { exit_code: 2, stderr: "rectify: {same_place}\n" }
    }

    expect read_file("new") is none and read_file("old") == "an older picture"
  })
}

test "the report may have the picture's name, in another folder" with scenarios {
  with_tool(() => {
    write_file("folder/file", "")
    expect run_command("{flat} -o new --report folder/new").exit_code == 0
    expect read_file("new") == flat_photo and read_file("folder/new") == flat_scale + flat_summary
  })
}

test "the report never replaces the picture on a disk that ignores case" with scenarios {
  with_tool(() => {
    main_host().edit_disk(disk => { disk.ignores_case = true })
    message = "rectify: the report wasn't written: {same_place}\n"
    expect run_command("{flat} -o new --report NEW")
      == CommandResult { exit_code: 3, stderr: flat_summary + message }
    expect read_file("new") == flat_photo
    expect run_command("{flat} -o new --report NEW")
      == CommandResult { exit_code: 2, stderr: "rectify: {same_place}\n" }
  })
}

test "says so if the picture can't be saved" with scenarios {
  with_tool(() => {
    outcome = run_command("{flat} -o nowhere/out")
    expect outcome.exit_code == 3
    expect outcome.stderr.starts_with("rectify: the picture wasn't written: ")
  })
}

test "there's no report if the picture can't be saved" with scenarios {
  with_tool(() => {
    outcome = run_command("{flat} -o nowhere/out --report {each("-", "new", "old")}")
    expect outcome.exit_code == 3 and outcome.stdout == ""
    expect outcome.stderr.starts_with("rectify: the picture wasn't written: ")
    expect read_file("new") is none and read_file("old") == "an older picture"
  })
}

test "the picture stays if the report can't be saved" with scenarios {
  with_tool(() => {
    write_file("locked/report", "an older report")
    main_host().edit_disk(disk => disk.denied.push("locked/report"))
    report_file =
      each("nowhere/report", "nowhere/../report", "old/report", "locked", "locked/report")
    for out in ["out", "-"] {
      outcome = run_command("{flat} -o {out} --report {report_file}")
      expect outcome.exit_code == 3
      expect outcome.stderr.starts_with("{flat_summary}rectify: the report wasn't written: ")
      expect (if out == "-" { outcome.stdout } else { read_file(out) else "" }) == flat_photo
    }
  })
}

test "whatever fails, the file holds the old picture or the new one" with scenarios {
  with_tool(() => check_all_or_nothing("{flat} -o old"))
}

test "whatever fails, a report is whole, and is never there without its picture" with scenarios {
  with_tool(() => {
    write_file("report", "an older report")
    var exit_code: Int? = none
    simulate(() => {
      exit_code = run_command("{flat} -o old --report report").exit_code
    })

    main_host().power_loss()
    if exit_code == 0 or read_file("report") != "an older report" {
      expect read_file("report") == flat_scale + flat_summary and read_file("old") == flat_photo
    }
  })
}

test "two runs that save to one file act as if one ran after the other" with scenarios {
  with_tool(() => check_concurrent("{flat} -o old", "{flat} --maxval 85 -o old"))
}

test "two runs that share a picture or a report act as if they took turns" with scenarios {
  with_tool(() => {
    outputs = each("-o old --report other", "-o other --report report")
    check_concurrent("{flat} -o old --report report", "{flat} --px-per-mm 2 {outputs}")
  })
}
