#!/bin/sh
# Tests the output and exit codes of the built program, $PROGRAM. It runs in an empty folder.
set -eu

# Runs a command, saves what it prints in the files out and err, and checks its exit code.
expect_exit() {
  expected_code=$1
  shift
  code=0
  "$@" > out 2> err || code=$?
  if [ "$code" != "$expected_code" ]; then
    echo "$*: expected exit code $expected_code, but got $code: $(cat err)"
    exit 1
  fi
}

expect_text() {
  grep -qF -- "$2" "$1" || { echo "expected '$2' in $1, but got: $(cat "$1")"; exit 1; }
}

printf '\012\062\036\106\012\062' > scan
printf '\021\071\024\074\021\071' > expected
expect_exit 0 "$PROGRAM" scan steady --width 2 --height 1 -r 1
cmp expected steady
expect_text out "3 frames in 1 scene"
"$PROGRAM" scan - --width 2 --height 1 -r 1 2> err | cmp expected -
"$PROGRAM" scan /dev/stdout --width 2 --height 1 -r 1 2> err | cmp expected -

# The report stays out of the frames, whatever name OUT has for standard output.
ln -s /dev/stdout to_stdout
for name in to_stdout /dev/./stdout /dev/fd/1 /dev/fd/3; do
  "$PROGRAM" scan "$name" --width 2 --height 1 -r 1 3>&1 2> err | cmp expected -
  expect_text err "3 frames in 1 scene"
done
for name in to_stdout out; do
  expect_exit 0 "$PROGRAM" scan "$name" --width 2 --height 1 -r 1
  cmp expected out
  expect_text err "3 frames in 1 scene"
done

# A file keeps its mode, a link stays a link, and a run that fails leaves nothing behind.
chmod 640 steady
expect_exit 0 "$PROGRAM" scan steady --width 2 --height 1 -r 0
cmp scan steady
[ "$(stat -c %a steady)" = 640 ]
ln -s steady to_steady
expect_exit 0 "$PROGRAM" scan to_steady --width 2 --height 1 -r 1
[ -L to_steady ]
cmp expected steady
mkdir empty
expect_exit 1 "$PROGRAM" scan empty/steady --width 1 --height 1 --depth 9
expect_exit 3 "$PROGRAM" scan empty/steady/ --width 2 --height 1
rmdir empty

ln -s scan link
expect_exit 2 "$PROGRAM" scan link --width 2 --height 1
expect_text err 'would overwrite the scan'

# Nor is anything printed into the scan.
cp scan original
for name in - /dev/stdout steady; do
  expect_exit 2 sh -c '"$PROGRAM" scan "$1" --width 2 --height 1 >> scan' sh "$name"
  expect_text err 'standard output goes to the scan'
done
expect_exit 2 sh -c '"$PROGRAM" scan - --width 2 --height 1 2>> scan'
cmp original scan

mkfifo pipe
expect_exit 2 "$PROGRAM" pipe steady --width 2 --height 1
expect_text err 'regular file'

expect_exit 2 "$PROGRAM" missing steady --width 2 --height 1
expect_text err 'no such file or folder'

expect_exit 0 "$PROGRAM" --help
expect_text out usage
