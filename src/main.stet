// The command: it reads the options and the photo, saves the picture, and reports on the marks.
part outputs

import cli
import file_details
import io
import system
import ./checks { Check, Checks, Measurement }
import ./failures
import ./flattening { Margin, Plan, Refusal, Settings }
import ./grids
import ./homographies { Homography }
import ./options { FourPoints, Options, as_array }
import ./photos { Photo }
import ./ppm
import ./quads { Coordinate, Point, Quad }
import ./reports
import ./search { Choice }
import ./sheets { Amount, Dimensions, Resolution, Sheet }
import ./targets { Target }

// The one way in which the program changes a file is by saving the picture or its report.
claim never uses files except [files.read, save_picture, save_report]

// Nothing but the picture, its report or the help goes to standard output.
claim never uses Stdout except [save_picture, save_report, cli.read, cli.report]

fn lay_out_sheet(options: Options) -> Sheet {
  sheet = options.layout() catch e { fail failures.bad_input(e.message()) }
  checks.validate_layout(options.check, options.allowed_miss(), sheet) catch e {
    fail failures.misplaced_check_mark(e)
  }

  sheet
}

fn read_photo(path: Path) -> Photo {
  file = io.read(path) catch e { fail failures.bad_input("{e}") }
  Photo.new(ppm.read(file) catch e { fail failures.bad_photo(e) })
}

fn given_corners(points: FourPoints) -> Quad {
  Quad.new(as_array(points)) catch problem { fail failures.bad_corners(problem) }
}

fn find_corners(options: Options, spots: [Target], sheet: Sheet, check_marks: Checks) -> Choice {
  claim if succeeds and (result.turns != 0 or result.is_only_way) {
    not options.upright
      and search.pass_no_other_way(check_marks, sheet.printed, result.marks, result.turns)
  }

  size = options.mark_size
  search.choose_marks(spots, sheet.printed, size, check_marks, options.upright) catch doubt {
    fail failures.corners_in_doubt(doubt, options)
  }
}

fn make_plan(options: Options, photo: Photo, homography: Homography) -> Plan {
  settings = Settings {
    resolution: options.resolution(),
    maxval: options.maxval else photo.image.header.maxval,
    margin: options.margin,
    grid: options.grid,
  }

  Plan.new(photo, options.sheet, homography, settings) catch e {
    fail match e {
      sheets.SizeError(size) => failures.bad_input(size.message)
      Refusal(refusal) => failures.out_of_reach(refusal)
    }
  }
}

spec fn is_given(points: FourPoints, quad: Quad) -> Bool {
  points.0 == quad.marks[0]
    and points.1 == quad.marks[1]
    and points.2 == quad.marks[2]
    and points.3 == quad.marks[3]
}

spec fn is_inset(inset: Coordinate, size: Dimensions, quad: Quad) -> Bool {
  [top_left, top_right, bottom_right, bottom_left] = quad.marks
  (every mark in [top_left, top_right] { mark.y == inset })
    and (every mark in [top_left, bottom_left] { mark.x == inset })
    and (every mark in [top_right, bottom_right] { size.width - mark.x == inset })
    and (every mark in [bottom_left, bottom_right] { size.height - mark.y == inset })
}

fn run(options: Options) {
  // Marks that are given are fitted as they are, each to the printed mark in the same position.
  claim before homographies.fit(printed, seen, turns) {
    (if options.marks is some(given) { is_given(given, seen) and turns == 0 })
      and if options.printed is some(given) { is_given(given, printed) }
  }

  // With an inset, the printed marks that are fitted are that far in from the sheet's edges.
  claim before homographies.fit(printed, _, _) {
    if options.inset is some(inset) { is_inset(inset, options.sheet, printed) }
  }

  // The search is told the marks' size and the check marks, and isn't made if the marks are given.
  claim before search.choose_marks(_, _, size, given, upright) {
    size == options.mark_size
      and options.are_checks(given)
      and upright == options.upright
      and options.marks is none
  }

  // Otherwise the marks that it chose are fitted, to the printed ones that it measured them by.
  claim before Plan.new(_, _, _, _) {
    if options.marks is none {
      last search.choose_marks(_, printed, _, _, _) returned chosen
        and last homographies.fit(printed, chosen.marks, chosen.turns) returned _
    }
  }

  // The plan uses that fit, and the margin and size that were asked for.
  claim before Plan.new(_, _, homography, settings) {
    settings.margin == options.margin
      and last homographies.fit returned fitted
      and identical(fitted, homography)
  }

  claim before save_picture(plan, _) { options.is_size(plan.header) }
  claim before save_picture(plan, _) {
    if options.maxval is some(maxval) { plan.header.maxval == maxval }
  }

  claim before save_picture(_, _) {
    last Options.layout returned sheet
      and checks.is_well_laid_out(options.check, options.tolerance else 0.5, sheet)
  }

  // There's no picture unless every check mark that was given passes, by the fit that makes it.
  claim before save_picture(plan, _) {
    last Plan.new(_, _, homography, _) returned planned
      and identical(planned, plan)
      and last Checks.verify_thoroughly(measured, corners, _) returned _
      and options.are_checks(measured)
      and measured.all_pass(corners, homography)
  }

  // A sheet is turned only if it was searched for, and its check marks pass no other way. Nor is
  // there otherwise a picture of one that seems to lie on its side, unless it's said to be upright.
  claim before save_picture(_, _) {
    last homographies.fit(printed, seen, turns) returned _
      and last Checks.verify_thoroughly(measured, seen, _) returned _
      and if turns != 0 or (seen.looks_sideways(printed) and not options.upright) {
        options.marks is none
          and not options.upright
          and search.pass_no_other_way(measured, printed, seen, turns)
      }
  }

  // The picture is never written to the photo that was read, whether it's saved or printed.
  claim before io.save_or_print(target, _) {
    read_photo(options.photo.path()) returned _
      and io.is_same_file(options.photo.path(), target else standard_output) returned false
  }

  // A report comes only after its picture. It's made from that picture's header, and from the
  // sheet's size and the resolution that the picture was planned with.
  claim before save_report(_, _, text) {
    io.save_or_print(options.out.path()) returned _
      and last save_picture(plan, _) returned _
      and last Plan.new(_, size, _, settings) returned planned
      and identical(planned, plan)
      and last reports.summary(plan.header, _, _, _) returned summary
      and last reports.report(size, settings.resolution, summary) returned text
  }

  // It goes where it was asked for, and nowhere if it wasn't.
  claim before save_report(given, to, _) {
    identical(given, options) and options.report_file is some(file) and identical(to, file.path())
  }

  // A run that's refused writes nothing, and one that succeeds has written the picture, and any
  // report.
  claim if fails failure {
    failure.cause == :not_written or (io.save_or_print never called and save_report never called)
  }

  claim if succeeds { io.save_or_print(options.out.path()) returned _ }
  claim if succeeds and options.report_file is not none { save_report returned _ }

  sheet = lay_out_sheet(options)
  refuse_any(foresee_clash(options))
  photo = read_photo(options.photo.path())
  spots = if options.needs_spots() { targets.find(photo) } else { [] }
  check_marks = Checks.new(options.check, options.allowed_miss(), options.mark_size, spots)
  choice = if options.marks is some(given) {
    Choice { marks: given_corners(given) }
  } else {
    find_corners(options, spots, sheet, check_marks)
  }

  Choice { marks, turns, is_only_way } = choice
  prove if turns != 0 or is_only_way {
    search.pass_no_other_way(check_marks, sheet.printed, marks, turns)
  }

  homography = homographies.fit(sheet.printed, marks, turns)
  plan = make_plan(options, photo, homography)
  refuse_any(find_clash(options, :picture) catch e { fail failures.picture_not_written(e) })
  measurements = check_marks.verify_thoroughly(marks, homography) catch failed {
    fail failures.failed_check_mark(failed, options)
  }

  // This comes last, so that --upright is only suggested when nothing else is wrong.
  if not (options.upright or is_only_way) and marks.looks_sideways(sheet.printed) {
    fail failures.on_its_side()
  }

  save_picture(plan, options.out.path())
  errors = homography.reprojection_errors(sheet.printed, marks, turns)
  summary = reports.summary(plan.header, choice, errors, measurements)
  io.print_error(summary)
  if options.report_file is some(file) {
    report = reports.report(options.sheet, options.resolution(), summary)
    save_report(options, file.path(), report)
  }
}

fn main() -> u8 {
  claim if result is 1 | 2 { io.save_or_print never called and save_report never called }

  options = cli.read<Options>("rectify") catch e { return cli.report(e) }
  run(options) catch failure {
    return io.report(failure.cause.exit_code, "rectify: {system.unquoted_line(failure.message)}")
  }

  0
}
