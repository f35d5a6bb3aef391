// Why a run stops: the message and the exit code for each thing that can go wrong.
import io
import ./checks
import ./flattening { Refusal }
import ./options { Options }
import ./ppm
import ./quads { Quad }
import ./search { Doubt }
import ./sheets

pub table Cause | exit_code: u8 {
  refused       | 1
  bad_input     | 2
  not_written   | 3
}

pub data Failure { cause: Cause, message: Text }

pub fn bad_input(message: Str) -> Failure { Failure { cause: :bad_input, message } }
fn refused(message: Str) -> Failure { Failure { cause: :refused, message } }

pub fn misplaced_check_mark(error: checks.LayoutError) -> Failure {
  bad_input(match error {
    :off_sheet(mark) => "--check {mark} is off the sheet"
    :too_near(mark, other) => {
      "--check {mark} has to be over twice the --tolerance from the mark at {other}"
    }
  })
}

pub fn bad_photo(error: ppm.Error) -> Failure {
  bad_input("the photo can't be read: {error.message}")
}

pub fn bad_corners(problem: quads.Problem) -> Failure {
  refused("the marks are refused: {problem.message}")
}

pub fn corners_in_doubt(doubt: Doubt, options: Options) -> Failure {
  has_size = options.mark_size is not none
  refused(match doubt {
    :not_found if not options.check.is_empty() => {
      suspects = if has_size { "--mark-size, --check" } else { "--check" }
      "no four corner marks were found that every check mark passes by, "
        + "so look at {suspects} and --tolerance, or give their positions with --marks"
    }
    :not_found if has_size =>
      "four corner marks weren't found, so check --mark-size, or give their positions with --marks"
    :not_found => "four matching corner marks weren't found, so give their positions with --marks"
    :either(one, other) => {
      "the marks could be at {listed(one)} or at {listed(other)}, so give them with --marks"
        + if has_size { " (both sets fit --mark-size)" } else { "" }
    }
    :which_way_up =>
      "the check marks can't tell which way up the sheet is, so turn the photo upright"
  })
}

fn listed(quad: Quad) -> Text { quad.marks.map(mark => mark.text()).join(" ") }

pub fn out_of_reach(refusal: Refusal) -> Failure {
  refused(match refusal {
    :at_infinity => "the marks would send part of the sheet to infinity"
    :outside_photo(distance) => {
      // A huge distance has no hundredths, and can round down on the way.
      enough = max(((distance * 100).floor() + 1) / 100, distance)
      "the sheet reaches too far outside the photo (--margin {enough.to_fixed(2)} would allow it)"
    }
  })
}

pub fn failed_check_mark(failed: checks.Failed, options: Options) -> Failure {
  reason = match failed.fault {
    :off_by(miss) => "is off by {miss.to_fixed(3)} mm, which is more than --tolerance allows"
    :on_horizon => "can't be measured, since its place in the photo is on or beyond the horizon"
    :no_spot if options.mark_size is none => "can't be measured, since no spot was found for it"
    :no_spot => "can't be measured, since no spot of --mark-size was found for it"
  }

  refused("check mark {failed.printed} {reason}")
}

pub fn on_its_side() -> Failure {
  advice = "turn the photo upright, or give --upright if it's only steeply tilted"
  refused("the sheet seems to lie on its side, so {advice}")
}

pub fn picture_not_written(error: io.Error) -> Failure {
  Failure { cause: :not_written, message: "the picture wasn't written: {error}" }
}

pub fn report_not_written(reason: Str) -> Failure {
  Failure { cause: :not_written, message: "the report wasn't written: {reason}" }
}
