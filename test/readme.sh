#!/bin/sh
# Runs the first session in README.md as it's shown there.
set -eu

# Prints README.md's nth fenced block.
block() {
  awk -v n="$1" '/^```/ { fences++; next } fences == 2 * n - 1' "$(dirname "$0")/../README.md"
}

mkdir tmp
ln -s "$PROGRAM" tmp/main

block 1 > session.log
block 2 | sh -e > out
block 3 | diff - out

block 4 | sh -e > out
grep -qx '  2  *f2b  *b2' out
tail -n 1 out > last
block 5 | diff - last
