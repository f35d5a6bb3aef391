// What's proved of a whole run, from its options to what it writes. These claims span the steps of
// `rectify`, so they're made of a function around it, where they don't bury those steps.
part of main

fn run(options: Options) {
  // Marks that are given are fitted as they are, each to the printed mark in the same position.
  claim before homographies.fit(printed, seen, turns) {
    (if options.marks is some(given) { is_given(given, seen) and turns == 0 })
      and if options.printed is some(given) { is_given(given, printed) }
  }

  // With an inset, the printed marks that are fitted are that far in from the sheet's edges.
  claim before homographies.fit(printed, _, _) {
    if options.inset is some(inset) { is_inset(inset, options.sheet, printed) }
  }

  // The search is told the marks' size and the check marks, and isn't made if the marks are given.
  claim before search.choose_marks(_, _, size, given, upright) {
    size == options.mark_size
      and options.are_checks(given)
      and upright == options.upright
      and options.marks is none
  }

  // Otherwise the marks that it chose are fitted, to the printed ones that it measured them by.
  claim before Plan.new(_, _, _, _) {
    if options.marks is none {
      last search.choose_marks(_, printed, _, _, _) returned chosen
        and last homographies.fit(printed, chosen.marks, chosen.turns) returned _
    }
  }

  // The plan uses that fit, and the margin and size that were asked for.
  claim before Plan.new(_, _, homography, settings) {
    settings.margin == options.margin
      and last homographies.fit returned fitted
      and identical(fitted, homography)
  }

  claim before save_picture(plan, _) { options.is_size(plan.header) }
  claim before save_picture(plan, _) {
    if options.maxval is some(maxval) { plan.header.maxval == maxval }
  }

  claim before save_picture(_, _) {
    last Options.layout returned sheet
      and checks.is_well_laid_out(options.check, options.tolerance else 0.5, sheet)
  }

  // There's no picture unless every check mark that was given passes, by the fit that makes it.
  claim before save_picture(plan, _) {
    last Plan.new(_, _, homography, _) returned planned
      and identical(planned, plan)
      and last Checks.verify_thoroughly(measured, corners, _) returned _
      and options.are_checks(measured)
      and measured.all_pass(corners, homography)
  }

  // A sheet is turned only if it was searched for, and its check marks pass no other way. Nor is
  // there otherwise a picture of one that seems to lie on its side, unless it's said to be upright.
  claim before save_picture(_, _) {
    last homographies.fit(printed, seen, turns) returned _
      and last Checks.verify_thoroughly(measured, seen, _) returned _
      and if turns != 0 or (seen.looks_sideways(printed) and not options.upright) {
        options.marks is none
          and not options.upright
          and search.pass_no_other_way(measured, printed, seen, turns)
      }
  }

  // The picture is never written to the photo that was read, whether it's saved or printed.
  claim before io.save_or_print(target, _) {
    read_photo(options.photo.path()) returned _
      and io.is_same_file(options.photo.path(), target else standard_output) returned false
  }

  // A report comes only after its picture. It's made from that picture's header, and from the
  // sheet's size and the resolution that the picture was planned with.
  claim before save_report(_, _, text) {
    io.save_or_print(options.out.path()) returned _
      and last save_picture(plan, _) returned _
      and last Plan.new(_, size, _, settings) returned planned
      and identical(planned, plan)
      and last reports.summary(plan.header, _, _, _) returned summary
      and last reports.report(size, settings.resolution, summary) returned text
  }

  // It goes where it was asked for, and nowhere if it wasn't.
  claim before save_report(given, to, _) {
    identical(given, options) and options.report_file is some(file) and identical(to, file.path())
  }

  // A run that's refused writes nothing, and one that succeeds has written the picture, and any
  // report.
  claim if fails failure {
    failure.cause == :not_written or (io.save_or_print never called and save_report never called)
  }

  claim if succeeds { io.save_or_print(options.out.path()) returned _ }
  claim if succeeds and options.report_file is not none { save_report returned _ }

  rectify(options)
}

spec fn is_given(points: FourPoints, quad: Quad) -> Bool {
  points.0 == quad.marks[0]
    and points.1 == quad.marks[1]
    and points.2 == quad.marks[2]
    and points.3 == quad.marks[3]
}

spec fn is_inset(inset: Coordinate, size: Dimensions, quad: Quad) -> Bool {
  [top_left, top_right, bottom_right, bottom_left] = quad.marks
  (every mark in [top_left, top_right] { mark.y == inset })
    and (every mark in [top_left, bottom_left] { mark.x == inset })
    and (every mark in [top_right, bottom_right] { size.width - mark.x == inset })
    and (every mark in [bottom_left, bottom_right] { size.height - mark.y == inset })
}
