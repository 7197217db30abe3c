#!/bin/sh
# A volume of 100,000 leaves. Every tenth leaf is missing, every hundredth is marked on both sides,
# and the back of leaf 555 is missed.
set -eu
. "$(dirname "$0")/helpers.sh"

awk 'BEGIN {
  print "leaves 100000"
  for (leaf = 1; leaf <= 100000; leaf++) {
    if (leaf % 10 == 0) { print "missing " leaf; continue }
    print "shot f" leaf
    if (leaf % 100 == 1) print "mark f" leaf " " leaf "\nretake r" leaf " of f1"
  }
  print "turn"
  for (leaf = 100000; leaf >= 1; leaf--) {
    if (leaf % 10 == 0 || leaf == 555) continue
    print "shot b" leaf
    if (leaf % 100 == 1) print "mark b" leaf " " leaf
  }
}' | "$PROGRAM" > out

echo 'backs between leaf 601 and leaf 501 88 89' > expected
expect_rows 'Counts that disagree'
expect_row_count 'Shots with no label' 88
expect_row_count 'Replaced shots' 1000

awk 'BEGIN {
  for (leaf = 1; leaf <= 100000; leaf++) {
    if (leaf % 10 == 0) print leaf, "(missing)"
    else print leaf, (leaf == 1 ? "r99901" : "f" leaf), (501 < leaf && leaf < 601 ? "-" : "b" leaf)
  }
}' > expected
expect_rows 'New reading order'
