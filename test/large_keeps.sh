#!/bin/sh
# The first take of each of 50,000 leaves is kept at the end, and leaf 1 has 50,000 more that are
# each kept in turn, from the last to the first.
set -eu
. "$(dirname "$0")/helpers.sh"

awk 'BEGIN {
  print "leaves 50000"
  for (leaf = 1; leaf <= 50000; leaf++) print "shot f" leaf "\nretake r" leaf
  for (take = 1; take <= 50000; take++) print "pickup p" take " 1r"
  for (leaf = 1; leaf <= 50000; leaf++) print "keep f" leaf
  for (take = 50000; take >= 1; take--) print "keep p" take
}' | "$PROGRAM" > out

awk 'BEGIN {
  for (leaf = 1; leaf <= 50000; leaf++) print leaf, (leaf == 1 ? "p1" : "f" leaf), "-"
}' > expected
expect_rows 'New reading order'

awk 'BEGIN {
  print "f1 1r p1\nr1 1r p1"
  for (leaf = 2; leaf <= 50000; leaf++) print "r" leaf, leaf "r", "f" leaf
  for (take = 2; take <= 50000; take++) print "p" take " 1r p1"
}' > expected
expect_rows 'Replaced shots'
