#!/bin/sh
# Each of 50,000 stretches misses a leaf and has two slips, one of which is then picked up.
set -eu
. "$(dirname "$0")/helpers.sh"

awk 'BEGIN {
  print "leaves 100000"
  for (leaf = 2; leaf <= 100000; leaf += 2) {
    print "slip s" leaf "\nslip t" leaf "\nshot f" leaf "\nmark f" leaf " " leaf
  }
  for (leaf = 1; leaf < 100000; leaf += 2) print "pickup p" leaf " " leaf ".slip1v"
}' | "$PROGRAM" > out

awk 'BEGIN {
  print "front 1 slip between the front cover and leaf 2"
  for (leaf = 4; leaf <= 100000; leaf += 2) {
    print "front 1 slip between leaf " leaf - 2 " and leaf " leaf
  }
}' > expected
expect_rows 'Pages that need another photograph' between
