#!/bin/sh
# The fronts shoot each of 50,000 leaves twice, and see a panel and a slip that the backs miss.
set -eu
. "$(dirname "$0")/helpers.sh"

awk 'BEGIN {
  print "leaves 50000"
  for (leaf = 1; leaf <= 50000; leaf++) {
    print "shot f" leaf "\nmark f" leaf " " leaf "\nshot x" leaf "\nfoldout p" leaf "\nslip s" leaf
  }
  print "turn"
  for (leaf = 50000; leaf >= 1; leaf--) print "shot b" leaf
}' | "$PROGRAM" > out

awk 'BEGIN {
  for (leaf = 50000; leaf >= 1; leaf--) {
    place = "between " (leaf == 50000 ? "the back cover" : "leaf " leaf + 1) " and leaf " leaf
    print "backs of the panels " place " 0 1\nbacks of the slips " place " 0 1"
  }
}' > expected
expect_rows 'Counts that disagree' '^backs'
