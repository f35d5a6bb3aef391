// What a run says of its picture. The summary goes to standard error. The report is what `--report`
// saves, which is the picture's scale and then the summary.
import ./checks { Measurement }
import ./ppm
import ./search { Choice }
import ./sheets { Dimensions, Resolution }

const corner_names: [Str; 4] = ["top left", "top right", "bottom right", "bottom left"]

pub fn summary(
  header: ppm.Header,
  choice: Choice,
  errors: [F64; 4],
  measurements: [Measurement],
) -> Text {
  var lines: List<Text> = ["wrote {header.width} x {header.height} pixels"]
  for i, mark in choice.marks.turned(choice.turns) {
    lines.push("{corner_names[i]} mark at {mark}: reprojection error {errors[i].to_fixed(6)} px")
  }

  for measurement in measurements {
    Measurement { printed, seen, miss } = measurement
    lines.push("check mark {printed} at {seen}: off by {miss.to_fixed(3)} mm")
  }

  if choice.turns != 0 {
    lines.push("sheet turned {choice.turns * 90} degrees clockwise in the photo")
  }

  lines.join("\n")
}

pub fn report(size: Dimensions, resolution: Resolution, summary_text: Str) -> Text {
  width = size.width.text().without_trailing_zeros()
  height = size.height.text().without_trailing_zeros()
  pixels = resolution.pixels.text().without_trailing_zeros()
  unit = match resolution.per {
    :inch => "dpi"
    :millimetre => "px per mm"
  }

  "sheet {width} x {height} mm\nscale {pixels} {unit}\n{summary_text}\n"
}
