#!/bin/sh
# Tests the output and exit codes of the built program, $PROGRAM. It runs in an empty folder.
set -eu

# Runs a command, saves what it prints in the files out and err, and checks its exit code.
expect_exit() {
  expected_code=$1
  shift
  code=0
  "$@" > out 2> err || code=$?
  if [ "$code" != "$expected_code" ]; then
    echo "$*: expected exit code $expected_code, but got $code: $(cat err)"
    exit 1
  fi
}

expect_text() {
  grep -qF -- "$2" "$1" || { echo "expected '$2' in $1, but got: $(cat "$1")"; exit 1; }
}

examples=$(dirname "$0")/../examples
for volume in charter herbal psalter; do
  expect_exit 0 "$PROGRAM" "$examples/$volume.log"
  diff "$examples/$volume.out" out
done

printf 'leaves 1\r\nshot a\r\nturn\r\nshot b' > log
expect_exit 0 "$PROGRAM" log
expect_text out '  1     a      b'

echo 'shot' > bad
expect_exit 1 "$PROGRAM" bad
expect_text err 'line 1: expected `shot IMAGE`'

expect_exit 2 "$PROGRAM" missing
expect_text err 'no such file or folder'

code=0
"$PROGRAM" log > /dev/full 2> err || code=$?
test "$code" = 3
expect_text err 'the output is incomplete'

expect_exit 0 "$PROGRAM" --help
expect_text out usage
