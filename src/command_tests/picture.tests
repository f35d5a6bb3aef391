// What the picture shows, and its size and maxval.
import random
import server/scenarios { CommandResult, read_file, read_file_bytes, run_command, write_file }
import ../ppm
import ../testing/exact_model { Scene }
import ../testing/tool { flat, flat_marks, flat_photo, flat_summary, ppm_file, with_tool }

// Flattens a photo of noise, with whatever margin the command says that it needs.
fn expect_picture_as_modelled(edit rng: random.Rng, photo_maxval: Int, maxval: Int) {
  var scene = Scene.random(edit rng)
  while scene.furthest_outside() is none { scene = Scene.random(edit rng) }
  noise =
    List.filled_by(scene.photo_width * scene.photo_height * 3, _ => rng.below(photo_maxval + 1))
  write_file("in", ppm_file(scene.photo_width, scene.photo_height, photo_maxval, noise))

  var command = "in {scene.options()} --upright -o out"
  if maxval != photo_maxval { command.add(" --maxval {maxval}") }
  outcome = run_command(command)
  if outcome.stderr.cut_text("(--margin ") is (_, some(advice)) {
    expect scene.furthest_outside() is some(distance) and distance > 1e-6 - 1e-9
    expect run_command("{command} --margin {advice.cut(' ').0}").exit_code == 0
  } else {
    expect scene.furthest_outside() is some(distance) and distance < 1e-6 + 1e-9
    expect outcome.exit_code == 0
  }

  picture = ppm.read(read_file_bytes("out") else panic("it was saved"))
  expect picture.header == ppm.Header { width: scene.width(), height: scene.height(), maxval }

  // A sample is the nearest one, but for the rounding of 32-bit floats.
  for i, level in scene.picture(noise.map(sample => F64(sample) / F64(photo_maxval))) {
    expect (F64(picture.samples[i]) - level * F64(maxval)).abs() <= 0.5 + 2e-6 * F64(maxval)
  }
}

test "saves or prints the picture, and reports on each mark" with scenarios {
  with_tool(() => {
    expect run_command("{flat} -o out") == CommandResult { stderr: flat_summary }
    expect read_file("out") == flat_photo
    expect run_command("{flat} -o -") == CommandResult { stdout: flat_photo, stderr: flat_summary }
  })
}

test "takes a resolution in dpi, marks printed anywhere, and another maxval" with scenarios {
  with_tool(() => {
    expect run_command("in --sheet 3x2 --inset 0 --dpi 25.4 {flat_marks} -o -").stdout == flat_photo
    printed = "--printed 0,0 2,0 2,1 0,1 --marks 0.5,0.5 2.5,0.5 2.5,1.5 0.5,1.5"
    expect run_command("in --sheet 2.9x1.9 {printed} --px-per-mm 1 -o -").stdout
      == "P6\n2 1\n255\nmnopqr"
    expect run_command("{flat} --maxval 85 -o -").stdout == "P6\n3 2\n85\n !!!\"\"\"###$$$%%%&&"
  })
}

test "the picture's size is rounded down exactly, where floats would lose a pixel" with scenarios {
  with_tool(() => {
    outcome = run_command("{flat} --sheet 4.1x2.73 --px-per-mm 30 -o out")
    expect outcome.exit_code == 0 and outcome.stdout == ""
    expect outcome.stderr.starts_with("wrote 123 x 81 pixels\n")
    picture = ppm.read(read_file_bytes("out") else panic("it was saved"))
    expect picture.header == ppm.Header { width: 123, height: 81, maxval: 255 }
  })
}

test "flattens a photo with comments in its header, by marks that aren't a rectangle"
    with scenarios {
  with_tool(() => {
    write_file("in", "P6 # scanner 2\n4 3\n# rows\n255\n!!!~~~!A~~A!~~~!!!~A!!A~000ppp@@@zzz")
    places = "0,0 2,0 3,2 0,2"
    outcome = run_command("in --sheet 3x2 --printed {places} --marks {places} --px-per-mm 1 -o -")
    expect outcome.exit_code == 0 and outcome.stdout == "P6\n3 2\n255\n^^^^Q^^A^[[[]KF`T`"
    expect outcome.stderr.contains("bottom right mark at 3,2: reprojection error 0.000000 px")
  })
}

test "a flat photo with two bytes to a sample comes out unchanged, or with one" with scenarios {
  with_tool(() => {
    deep = ppm_file(3, 2, 65535, List.filled_by(18, i => ('a' + i) * 257 + 100))
    write_file("in", deep)
    expect run_command("{flat} -o out") == CommandResult { stderr: flat_summary }
    expect read_file_bytes("out") == deep
    expect run_command("{flat} --maxval 255 -o -").stdout == flat_photo
  })
}

test "any photo is flattened as a plain model does it" (
  seed: u32,
  photo_maxval: ppm.Maxval,
  maxval: ppm.Maxval,
) with scenarios {
  var rng = random.new(seed)
  with_tool(() => expect_picture_as_modelled(edit rng, photo_maxval, maxval))
}

test "a photo with one byte to a sample or two is flattened as the model does it, into either"
    with scenarios {
  var rng = random.new(3)
  with_tool(() => {
    for photo_maxval in [1, 255, 256, 65535] {
      for maxval in [1, 255, 256, 65535] {
        expect_picture_as_modelled(edit rng, photo_maxval, maxval)
      }
    }
  })
}

test "draws a grid if it's asked to" with scenarios {
  with_tool(() => {
    expect run_command("{flat} --grid 2 -o out").exit_code == 0
    samples = ppm.read(read_file_bytes("out") else panic("it was saved")).samples
    original = ppm.read(flat_photo).samples
    changed = List.filled_by(6, pixel => samples[pixel * 3] != original[pixel * 3])
    expect changed == [true, true, true, true, false, true]
  })
}

test "the grid is blue, is bold at the top left, and is written at the maxval" with scenarios {
  with_tool(() => {
    write_file("in", "P6\n3 2\n126\nzzzzzzzzzzzzzzzzzz")
    outcome = run_command("{flat} --grid 2 --maxval 120 -o -")
    expect outcome.exit_code == 0 and outcome.stdout == "P6\n3 2\n120\n(;m(;m(;m(;mtttY]q"
  })
}
