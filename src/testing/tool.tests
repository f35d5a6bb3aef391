// Runs the real main on a simulated machine, for the tests in src/command_tests.
import server/scenarios { CommandResult, read_file, run_command, write_file }
import ../main
import ../photos { Photo }
import ../ppm

// A photo of 3 by 2 pixels, whose samples are letters so that they're easy to compare.
pub const flat_photo = "P6\n3 2\n255\nabcdefghijklmnopqr"

// With these options, the photo is already flat.
pub const flat_marks = "--marks -0.5,-0.5 2.5,-0.5 2.5,1.5 -0.5,1.5"
pub const flat = "in --sheet 3x2 --inset 0 --px-per-mm 1 {flat_marks}"

pub const flat_summary = """
  wrote 3 x 2 pixels
  top left mark at -0.5,-0.5: reprojection error 0.000000 px
  top right mark at 2.5,-0.5: reprojection error 0.000000 px
  bottom right mark at 2.5,1.5: reprojection error 0.000000 px
  bottom left mark at -0.5,1.5: reprojection error 0.000000 px

  """

// The lines that its report has before that summary.
pub const flat_scale = "sheet 3 x 2 mm\nscale 1 px per mm\n"

// Parts of the messages about check marks.
pub const too_far = "which is more than --tolerance allows"
pub const none_pass = "no four corner marks were found that every check mark passes by, so look at"
pub const or_by_hand = "--check and --tolerance, or give their positions with --marks"

// Runs the scene on a machine that has the flat photo as "in", and an earlier output as "old".
pub fn with_tool(scene: fn()) {
  files = [("in", flat_photo), ("plain", "P3 1 1 255 0 0 0"), ("old", "an older picture")]
  scenarios.run(main.main, autostart: false, files: files.map(x => (x.0, x.1.bytes)), scene)
}

// Expects the command to stop with this message, and to leave an earlier picture or report alone.
pub fn expect_failure(arguments: Str, exit_code: Int, message: Str) {
  for out in ["old", "-", "old --report -", "- --report old"] {
    expect run_command("{arguments} -o {out}")
      == CommandResult { exit_code, stderr: "rectify: {message}\n" }
  }

  expect read_file("old") == "an older picture"
}

// Spells out a PPM without the program's own writer.
pub fn ppm_file(width: Int, height: Int, maxval: Int, samples: [Int]) -> List<u8> {
  var file = "P6\n{width} {height}\n{maxval}\n".into_bytes()
  for sample in samples {
    if maxval > 255 { file.put_be16(u16(sample)) } else { file.push(u8(sample)) }
  }

  file
}

pub fn write_photo(path: Str, taken: Photo) {
  ppm.Header { width, height, maxval } = taken.image.header
  write_file(path, ppm_file(width, height, maxval, taken.image.samples.map(sample => Int(sample))))
}
