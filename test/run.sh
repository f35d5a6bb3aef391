#!/bin/sh
# Tests the output and exit codes of the built program, $PROGRAM. It runs in an empty folder.
set -eu

# Runs a command, saves what it prints in the files out and err, and checks its exit code.
expect_exit() {
  expected_code=$1
  shift
  code=0
  "$@" > out 2> err || code=$?
  if [ "$code" != "$expected_code" ]; then
    echo "$*: expected exit code $expected_code, but got $code: $(cat err)"
    exit 1
  fi
}

expect_text() {
  grep -qF -- "$2" "$1" || { echo "expected '$2' in $1, but got: $(cat "$1")"; exit 1; }
}

flatten() {
  "$PROGRAM" --sheet 3x2 --inset 0 --px-per-mm 1 --marks -0.5,-0.5 2.5,-0.5 2.5,1.5 -0.5,1.5 "$@"
}

printf 'P6\n3 2\n255\nabcdefghijklmnopqr' > photo.ppm
expect_exit 0 flatten photo.ppm -o flat.ppm
cmp photo.ppm flat.ppm
expect_text err 'bottom left mark at -0.5,1.5: reprojection error 0.000000 px'

expect_exit 0 flatten photo.ppm -o -
cmp photo.ppm out

ln -s photo.ppm link.ppm
expect_exit 2 flatten photo.ppm --maxval 1 -o link.ppm
expect_text err 'is the photo itself'
cmp photo.ppm flat.ppm

print_onto_photo() { flatten photo.ppm -o - >> photo.ppm; }
expect_exit 2 print_onto_photo
expect_text err 'is the photo itself'
cmp photo.ppm flat.ppm

expect_exit 2 flatten missing.ppm -o flat.ppm
expect_text err 'no such file or folder'

expect_exit 0 "$PROGRAM" --help
expect_text out usage
