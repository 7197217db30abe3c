#!/bin/sh
# Runs a volume far larger than any real one, to catch work that grows faster than the log. Every
# tenth leaf is missing, every hundredth is marked on both sides, and the back of leaf 555 is missed.
set -eu

awk 'BEGIN {
  print "leaves 100000"
  for (leaf = 1; leaf <= 100000; leaf++) {
    if (leaf % 10 == 0) { print "missing " leaf; continue }
    print "shot f" leaf
    if (leaf % 100 == 1) print "mark f" leaf " " leaf "\nretake r" leaf " of f1"
  }
  print "turn"
  for (leaf = 100000; leaf >= 1; leaf--) {
    if (leaf % 10 == 0 || leaf == 555) continue
    print "shot b" leaf
    if (leaf % 100 == 1) print "mark b" leaf " " leaf
  }
}' | "$PROGRAM" > out

# Prints a section's rows, with single spaces.
rows() { sed -n "/^$1:/,/^\$/p" out | sed '1,2d; /^$/d; s/  */ /g; s/^ //'; }

test "$(rows 'Counts that disagree')" = 'backs between leaf 601 and leaf 501 88 89'
test "$(rows 'Shots with no label' | wc -l)" -eq 88
test "$(rows 'Replaced shots' | wc -l)" -eq 1000

awk 'BEGIN {
  for (leaf = 1; leaf <= 100000; leaf++) {
    if (leaf % 10 == 0) print leaf, "(missing)"
    else print leaf, (leaf == 1 ? "r99901" : "f" leaf), (501 < leaf && leaf < 601 ? "-" : "b" leaf)
  }
}' > expected
rows 'New reading order' | cmp - expected

# Here each of 50,000 stretches misses a leaf and has two slips, one of which is then picked up.
awk 'BEGIN {
  print "leaves 100000"
  for (leaf = 2; leaf <= 100000; leaf += 2) {
    print "slip s" leaf "\nslip t" leaf "\nshot f" leaf "\nmark f" leaf " " leaf
  }
  for (leaf = 1; leaf < 100000; leaf += 2) print "pickup p" leaf " " leaf ".slip1v"
}' | "$PROGRAM" > out

awk 'BEGIN {
  print "front 1 slip between the front cover and leaf 2"
  for (leaf = 4; leaf <= 100000; leaf += 2) {
    print "front 1 slip between leaf " leaf - 2 " and leaf " leaf
  }
}' > expected
rows 'Pages that need another photograph' | grep between | cmp - expected

# Here every line is put right at the end. Each leaf's front has a slip before it that was logged as
# a `shot`, a retake that's rejected, and a missed leaf after it.
awk 'BEGIN {
  print "leaves 100000"
  for (leaf = 1; leaf < 100000; leaf += 2) print "shot s" leaf "\nshot f" leaf "\nretake r" leaf
  for (leaf = 1; leaf < 100000; leaf += 2) {
    print "amend s" leaf " slip\nreject r" leaf " soft\nskip after r" leaf
  }
}' | "$PROGRAM" > out

test "$(rows 'Shots set aside' | wc -l)" -eq 50000

awk 'BEGIN {
  for (leaf = 1; leaf < 100000; leaf += 2) {
    print leaf - 1 ".slip1 s" leaf " -\n" leaf " f" leaf " -\n" leaf + 1 " - -"
  }
}' > expected
rows 'New reading order' | cmp - expected

# Here each leaf's first take is kept at the end, and leaf 1 has 50,000 more that are each kept in
# turn, from the last to the first.
awk 'BEGIN {
  print "leaves 50000"
  for (leaf = 1; leaf <= 50000; leaf++) print "shot f" leaf "\nretake r" leaf
  for (take = 1; take <= 50000; take++) print "pickup p" take " 1r"
  for (leaf = 1; leaf <= 50000; leaf++) print "keep f" leaf
  for (take = 50000; take >= 1; take--) print "keep p" take
}' | "$PROGRAM" > out

awk 'BEGIN {
  for (leaf = 1; leaf <= 50000; leaf++) print leaf, (leaf == 1 ? "p1" : "f" leaf), "-"
}' > expected
rows 'New reading order' | cmp - expected

awk 'BEGIN {
  print "f1 1r p1\nr1 1r p1"
  for (leaf = 2; leaf <= 50000; leaf++) print "r" leaf, leaf "r", "f" leaf
  for (take = 2; take <= 50000; take++) print "p" take " 1r p1"
}' > expected
rows 'Replaced shots' | cmp - expected

# Here the fronts shoot each of 50,000 leaves twice, and see a panel and a slip that the backs miss.
awk 'BEGIN {
  print "leaves 50000"
  for (leaf = 1; leaf <= 50000; leaf++) {
    print "shot f" leaf "\nmark f" leaf " " leaf "\nshot x" leaf "\nfoldout p" leaf "\nslip s" leaf
  }
  print "turn"
  for (leaf = 50000; leaf >= 1; leaf--) print "shot b" leaf
}' | "$PROGRAM" > out

awk 'BEGIN {
  for (leaf = 50000; leaf >= 1; leaf--) {
    place = "between " (leaf == 50000 ? "the back cover" : "leaf " leaf + 1) " and leaf " leaf
    print "backs of the panels " place " 0 1\nbacks of the slips " place " 0 1"
  }
}' > expected
rows 'Counts that disagree' | grep '^backs' | cmp - expected

# Here one leaf has 50,000 panels, and as many missed leaves are logged after it.
awk 'BEGIN {
  print "leaves 50001\nshot f"
  for (n = 1; n <= 50000; n++) print "foldout p" n "\nskip after f"
}' | "$PROGRAM" > out

awk 'BEGIN {
  print "1 f -"
  for (n = 1; n <= 50000; n++) print "1.fold" n " p" n " -"
  print "2 to 50001 - -"
}' > expected
rows 'New reading order' | cmp - expected
