// The command: it reads the options and the photo, saves the picture, and reports on the marks.
part outputs, promises

import cli
import file_details
import io
import system
import ./checks { Checks }
import ./failures
import ./flattening { Plan, Refusal, Settings }
import ./homographies { Homography }
import ./options { FourPoints, Options, as_array }
import ./photos { Photo }
import ./ppm
import ./quads { Coordinate, Quad }
import ./reports
import ./search { Choice }
import ./sheets { Dimensions, Sheet }
import ./targets { Target }

// The one way in which the program changes a file is by saving the picture or its report.
claim never uses files except [files.read, save_picture, save_report]

// Nothing but the picture, its report or the help goes to standard output.
claim never uses Stdout except [save_picture, save_report, cli.read, cli.report]

// `run`, in promises.stet, is `rectify` with its claims, so nothing may go round it.
claim never uses rectify except [run]

fn main() -> u8 {
  claim if result is 1 | 2 { io.save_or_print never called and save_report never called }

  options = cli.read<Options>("rectify") catch e { return cli.report(e) }
  run(options) catch failure {
    return io.report(failure.cause.exit_code, "rectify: {system.unquoted_line(failure.message)}")
  }

  0
}

fn rectify(options: Options) {
  sheet = lay_out_sheet(options)
  refuse_any(foresee_clash(options))

  photo = read_photo(options.photo.path())
  spots = if options.needs_spots() { targets.find(photo) } else { [] }
  check_marks = Checks.new(options.check, options.allowed_miss(), options.mark_size, spots)
  choice = choose_corners(options, spots, sheet, check_marks)
  Choice { marks, turns, is_only_way } = choice

  homography = homographies.fit(sheet.printed, marks, turns)
  plan = make_plan(options, photo, homography)
  refuse_any(find_clash(options, :picture) catch e { fail failures.picture_not_written(e) })
  measurements = check_marks.verify_thoroughly(marks, homography) catch failed {
    fail failures.failed_check_mark(failed, options)
  }

  // This comes last, so that --upright is only suggested when nothing else is wrong.
  if not (options.upright or is_only_way) and marks.looks_sideways(sheet.printed) {
    fail failures.on_its_side()
  }

  save_picture(plan, options.out.path())
  errors = homography.reprojection_errors(sheet.printed, marks, turns)
  summary = reports.summary(plan.header, choice, errors, measurements)
  io.print_error(summary)
  if options.report_file is some(file) {
    report = reports.report(options.sheet, options.resolution(), summary)
    save_report(options, file.path(), report)
  }
}

fn lay_out_sheet(options: Options) -> Sheet {
  sheet = options.layout() catch e { fail failures.bad_input(e.message()) }
  checks.validate_layout(options.check, options.allowed_miss(), sheet) catch e {
    fail failures.misplaced_check_mark(e)
  }

  sheet
}

fn read_photo(path: Path) -> Photo {
  file = io.read(path) catch e { fail failures.bad_input("{e}") }
  Photo.new(ppm.read(file) catch e { fail failures.bad_photo(e) })
}

// Takes the corner marks that are given, or else searches for them.
fn choose_corners(options: Options, spots: [Target], sheet: Sheet, check_marks: Checks) -> Choice {
  claim if succeeds and (result.turns != 0 or result.is_only_way) {
    not options.upright
      and search.pass_no_other_way(check_marks, sheet.printed, result.marks, result.turns)
  }

  if options.marks is some(given) {
    marks = Quad.new(as_array(given)) catch problem { fail failures.bad_corners(problem) }
    return Choice { marks }
  }

  size = options.mark_size
  search.choose_marks(spots, sheet.printed, size, check_marks, options.upright) catch doubt {
    fail failures.corners_in_doubt(doubt, options)
  }
}

fn make_plan(options: Options, photo: Photo, homography: Homography) -> Plan {
  settings = Settings {
    resolution: options.resolution(),
    maxval: options.maxval else photo.image.header.maxval,
    margin: options.margin,
    grid: options.grid,
  }

  Plan.new(photo, options.sheet, homography, settings) catch e {
    fail match e {
      sheets.SizeError(size) => failures.bad_input(size.message)
      Refusal(refusal) => failures.out_of_reach(refusal)
    }
  }
}
