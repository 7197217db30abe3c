#!/bin/sh
# One leaf has 50,000 panels, and as many missed leaves are logged after it.
set -eu
. "$(dirname "$0")/helpers.sh"

awk 'BEGIN {
  print "leaves 50001\nshot f"
  for (n = 1; n <= 50000; n++) print "foldout p" n "\nskip after f"
}' | "$PROGRAM" > out

awk 'BEGIN {
  print "1 f -"
  for (n = 1; n <= 50000; n++) print "1.fold" n " p" n " -"
  print "2 to 50001 - -"
}' > expected
expect_rows 'New reading order'
