// Saves the picture and the report, and keeps each off the photo and off the other. It's a part of
// main, since no other module may use files.
part of main

const standard_output: Path = "/dev/stdout"

// The report's path is none if it's printed.
type Output = picture | report(Path?)

table Clash         | message: Str {
  picture_on_photo  | "--out is the photo itself"
  report_on_photo   | "--report is the photo itself"
  report_on_picture | "--report and --out are the same place"
}

// Returns what an output would spoil, among the files and streams that are there already. This is
// asked before each one is written.
fn find_clash(options: Options, output: Output) -> Clash? {
  photo = options.photo.path()
  picture = options.out.path() else standard_output
  match output {
    :picture => if io.is_same_file(photo, picture) { return :picture_on_photo }
    :report(path) => {
      if io.is_same_file(photo, path else standard_output) { return :report_on_photo }
      if io.is_same_file(picture, path else standard_output) { return :report_on_picture }
    }
  }

  none
}

// Returns what the report would spoil once the picture is there, so that such a run can be refused
// before it writes anything. A place that can't be looked at is let through, since a report that
// can't be written mustn't cost the picture.
fn foresee_clash(options: Options) -> Clash? {
  path = (try options.report_file).path()
  if (find_clash(options, :report(path)) catch _ { none }) is some(clash) { return clash }

  // `is_within` compares paths that needn't exist, but doesn't follow a link to a missing file, as
  // a save does.
  {
    picture = file_details.resolve_link(options.out.path() else standard_output)
    report = file_details.resolve_link(path else standard_output)
    if io.is_within(picture, report) and io.is_within(report, picture) { return :report_on_picture }
  } catch _ {}

  none
}

fn refuse_any(found: Clash?) {
  if found is some(clash) { fail failures.bad_input(clash.message) }
}

fn save_picture(plan: Plan, to: Path?) {
  claim never uses files except [files.read, io.save_or_print]

  io.save_or_print(to, add => plan.write(add)) catch e { fail failures.picture_not_written(e) }
}

spec fn spares_photo_and_picture(options: Options, report_path: Path) -> Bool {
  io.is_same_file(options.photo.path(), report_path) returned false
    and io.is_same_file(options.out.path() else standard_output, report_path) returned false
}

fn save_report(options: Options, to: Path?, text: Str) {
  claim never uses files except [files.read, io.save_or_print]
  claim never uses Stdout except [io.save_or_print, io.write_stdout]

  // It looks for itself, so this covers the picture that has just been saved.
  claim before io.write_stdout(_) { spares_photo_and_picture(options, standard_output) }
  claim before io.save_or_print(target, _) {
    spares_photo_and_picture(options, target else standard_output)
  }

  claim if succeeds {
    io.save_or_print(to) returned _ or io.write_stdout(text) returned _
  }

  {
    // On a disk that ignores case, two names may only show as one file once the picture is there.
    if find_clash(options, :report(to)) is some(clash) {
      fail failures.report_not_written(clash.message)
    }

    // `save_or_print` would exit with 141 if a pipe's reader had gone.
    if to is none { io.write_stdout(text) } else { io.save_or_print(to, add => add(text)) }
  } catch io.Error(e) {
    fail failures.report_not_written("{e}")
  }
}
