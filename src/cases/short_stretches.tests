// A pass that kept count, but shot fewer slips or panels where the other lost count.
import server/scenarios
import ../main { rows, with_tool }

test "the pass that kept count doesn't label its slips if it shot fewer" with scenarios {
  with_tool(() => {
    log = "leaves 2; shot f1; shot again; slip s1; slip s2; shot f2; mark f1 1; mark f2 2; "
      + "turn; shot b2; slip t2; shot b1"
    expect rows(log, :new_order) == "1 f1 b1; 2 f2 b2"
    expect rows(log, :unlabeled)
      == "again front of a leaf; s1 front of a slip; s2 front of a slip; t2 back of a slip"
    expect rows(log, :disagreeing)
      == "fronts between leaf 1 and leaf 2 1 0; backs of the slips between leaf 2 and leaf 1 1 2"
    expect rows(log, :needed) == "front 2 slips between leaf 1 and leaf 2"
  })
}

test "a marked leaf's panel isn't paired if the other pass shot fewer there" with scenarios {
  with_tool(() => {
    log = "leaves 1; shot f1; foldout p1; shot again; foldout p2; mark f1 1; "
      + "turn; shot b1; foldout q2"
    expect rows(log, :new_order) == "1 f1 b1; 1.fold1 p1 -"
    expect rows(log, :unlabeled) == "again front of a leaf; p2 front of a panel; q2 back of a panel"
    expect rows(log, :disagreeing)
      == "fronts between leaf 1 and the back cover 1 0; "
        + "backs of the panels between the back cover and leaf 1 1 2"
    expect rows(log, :needed) == "front 1 panel between leaf 1 and the back cover; back 1.fold1v"
  })
}

test "a pass that shot too few loses its labels all through the stretch" with scenarios {
  with_tool(() => {
    fronts = "shot f1; slip s1; shot f2; foldout p2; shot f3; slip s3; shot f4; slip s4"
    backs = "slip t4; shot b4; mark b4 4; slip t3; shot b3; shot again; slip t2b; "
      + "shot b2; foldout q2b; foldout q2a; slip t1; shot b1"
    log = "leaves 4; {fronts}; turn; {backs}; pickup x 1.slip1r"
    expect rows(log, :new_order) == "1 f1 -; 1.slip1 x -; 2 f2 -; 3 f3 -; 4 f4 b4; 4.slip1 s4 t4"
    expect rows(log, :disagreeing)
      == "fronts of the panels between the front cover and leaf 4 1 2; "
        + "fronts of the slips between the front cover and leaf 4 2 3; "
        + "backs between leaf 4 and the front cover 4 3"
    expect rows(log, :needed)
      == "back 1v; back 1.slip1v; back 2v to 3v; "
        + "back 2 panels between leaf 4 and the front cover; "
        + "back 2 slips between leaf 4 and the front cover"
  })
}

test "stretches that share an end are compared, and those that overlap aren't" with scenarios {
  with_tool(() => {
    fronts = "shot f1; slip s1; slip s2; shot f3; mark f3 3; shot f4; shot again; "
      + "slip s4; slip s5; shot f5"
    backs = "shot b5; slip t5; shot b4; shot b3; mark b3 3; shot b2; shot twice; mark twice 2; "
      + "slip t2; shot b1"
    log = "leaves 5; {fronts}; turn; {backs}"
    expect rows(log, :new_order) == "1 - b1; 1.slip1 - t2; 2 - twice; 3 f3 b3; 4 - b4; 5 - b5"
    expect rows(log, :disagreeing)
      == "fronts between the front cover and leaf 3 1 2; "
        + "fronts between leaf 3 and the back cover 3 2; backs between leaf 3 and leaf 2 1 0; "
        + "backs of the slips between the back cover and leaf 3 1 2"
    expect rows(log, :needed)
      == "front 1r; front 1.slip1r; front 2r; front 4r to 5r; "
        + "front 1 slip between the front cover and leaf 3; "
        + "front 2 slips between leaf 3 and the back cover"
  })
}
