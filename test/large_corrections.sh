#!/bin/sh
# Every line is put right at the end. Each of 50,000 fronts has a slip before it that was logged as
# a `shot`, a retake that's rejected, and a missed leaf after it.
set -eu
. "$(dirname "$0")/helpers.sh"

awk 'BEGIN {
  print "leaves 100000"
  for (leaf = 1; leaf < 100000; leaf += 2) print "shot s" leaf "\nshot f" leaf "\nretake r" leaf
  for (leaf = 1; leaf < 100000; leaf += 2) {
    print "amend s" leaf " slip\nreject r" leaf " soft\nskip after r" leaf
  }
}' | "$PROGRAM" > out

expect_row_count 'Shots set aside' 50000

awk 'BEGIN {
  for (leaf = 1; leaf < 100000; leaf += 2) {
    print leaf - 1 ".slip1 s" leaf " -\n" leaf " f" leaf " -\n" leaf + 1 " - -"
  }
}' > expected
expect_rows 'New reading order'
