#!/bin/sh
# Tests the output and exit codes of the built program, $PROGRAM. It runs in an empty folder.
set -eu

# Runs a command, saves what it prints in the files out and err, and checks its exit code.
expect_exit() {
  expected_code=$1
  shift
  code=0
  "$@" > out 2> err || code=$?
  if [ "$code" != "$expected_code" ]; then
    echo "$*: expected exit code $expected_code, but got $code: $(cat err)"
    exit 1
  fi
}

expect_text() {
  grep -qF -- "$2" "$1" || { echo "expected '$2' in $1, but got: $(cat "$1")"; exit 1; }
}

flatten() {
  "$PROGRAM" --sheet 3x2 --inset 0 --px-per-mm 1 --marks -0.5,-0.5 2.5,-0.5 2.5,1.5 -0.5,1.5 "$@"
}

printf 'P6\n3 2\n255\nabcdefghijklmnopqr' > photo.ppm
expect_exit 0 flatten photo.ppm -o flat.ppm
cmp photo.ppm flat.ppm
expect_text err 'bottom left mark at -0.5,1.5: reprojection error 0.000000 px'

expect_exit 0 flatten photo.ppm -o -
cmp photo.ppm out

ln -s photo.ppm link.ppm
expect_exit 2 flatten photo.ppm --maxval 1 -o link.ppm
expect_text err 'is the photo itself'
cmp photo.ppm flat.ppm

print_onto_photo() { flatten photo.ppm -o - >> photo.ppm; }
expect_exit 2 print_onto_photo
expect_text err 'is the photo itself'
cmp photo.ppm flat.ppm

expect_exit 0 flatten flat.ppm -o - --report flat.txt
cmp photo.ppm out
{ printf 'sheet 3 x 2 mm\nscale 1 px per mm\n'; cat err; } | cmp - flat.txt

expect_exit 0 flatten photo.ppm -o flat.ppm --report -
cmp flat.txt out

report_onto_photo() { flatten photo.ppm -o flat.ppm --report - >> photo.ppm; }
expect_exit 2 report_onto_photo
expect_text err '--report is the photo itself'
cmp photo.ppm flat.ppm

to_full_disk() { flatten photo.ppm "$@" > /dev/full; }
expect_exit 3 to_full_disk -o - --report lost.txt
expect_text err "the picture wasn't written"
test ! -e lost.txt

expect_exit 3 to_full_disk -o kept.ppm --report -
expect_text err "the report wasn't written"
cmp photo.ppm kept.ppm

# The pipe's only reader is closed before the program starts.
mkfifo pipe
to_closed_pipe() (exec 3<> pipe > pipe 3<&- && flatten photo.ppm "$@")
expect_exit 3 to_closed_pipe -o flat.ppm --report -
expect_text err "the report wasn't written"

expect_same_place() {
  expect_exit 2 flatten photo.ppm -o "$1" --report "$2"
  expect_text err '--report and --out are the same place'
  test ! -s out
  test ! -e new.ppm
  cmp photo.ppm flat.ppm
}

mkdir folder
ln -s . here
ln -s new.ppm dangling
ln -s ../dangling folder/chain
ln -s /dev/stdout printed
ln -s flat.ppm soft.ppm
ln flat.ppm hard.ppm
for pair in 'new.ppm here/new.ppm' 'new.ppm dangling' 'dangling folder/chain' 'flat.ppm soft.ppm' \
  'flat.ppm hard.ppm' '- out' '- /dev/stdout' '- /dev/fd/1' '- printed'; do
  expect_same_place "${pair% *}" "${pair#* }"
  expect_same_place "${pair#* }" "${pair% *}"
done

ln -s loop loop
expect_exit 3 flatten photo.ppm -o new.ppm --report loop
expect_text err "the report wasn't written"
cmp photo.ppm new.ppm

expect_exit 2 flatten missing.ppm -o flat.ppm
expect_text err 'no such file or folder'

expect_exit 0 "$PROGRAM" --help
expect_text out usage
