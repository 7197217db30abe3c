// Slips and panels with no place, which are asked for by number.
import server/scenarios
import ../main { rows, run_log, with_tool }

test "a slip beside a leaf that was missed has no place" with scenarios {
  with_tool(() => {
    expect rows("leaves 3; shot a; mark a 1; slip b; shot c; mark c 3", :new_order)
      == "1 a -; 2 - -; 3 c -"
  })
}

const lost_foldout = "leaves 3; shot a; foldout p; shot b; turn; shot c; shot d; foldout q"

test "a foldout with no place is still needed once every leaf has its images" with scenarios {
  with_tool(() => {
    fronts = "pickup e 1r; pickup f 2r; pickup g 3r"
    backs = "pickup h 1v; pickup i 2v; pickup j 3v"
    expect run_log("{lost_foldout}; {fronts}; {backs}").stdout.ends_with("""
      Pages that need another photograph:
        side   pages
        front  1 panel between the front cover and the back cover
        back   1 panel between the back cover and the front cover

      """)
  })
}

test "once a pickup names a panel, its other side is asked for by name" with scenarios {
  with_tool(() => {
    expect rows("{lost_foldout}; pickup e 1.fold1r", :needed)
      == "front 1r to 3r; back 1v; back 1.fold1v; back 2v to 3v"
  })
}

test "a slip that the other pass placed is only asked for by name" with scenarios {
  with_tool(() => {
    expect rows("leaves 3; shot a; slip s; shot b; turn; shot c; shot d; slip t; shot e", :needed)
      == "front 1r; front 1.slip1r; front 2r to 3r"
  })
}

test "a stretch doesn't ask for its retakes, or for the panels that are labeled" with scenarios {
  with_tool(() => {
    fronts = "shot a; slip s; shot b; mark b 2; foldout m; slip t; retake t2; slip u; shot c; "
      + "foldout p; shot d; mark d 5; shot e"
    backs = "shot f; shot g; mark g 5; shot h; slip v; shot i; mark i 2; foldout n; slip w; shot j"
    expect rows("leaves 6; {fronts}; turn; {backs}", :needed)
      == "front 3r to 4r; front 1 panel between leaf 2 and leaf 5; "
        + "front 2 slips between leaf 2 and leaf 5; "
        + "back 3v to 4v; back 1 slip between leaf 5 and leaf 2"
  })
}

test "a stretch with no leaf between its ends asks for slips and panels" with scenarios {
  with_tool(() => {
    fronts = "shot a; mark a 1; foldout p; shot b; foldout q; slip s; shot c"
    expect rows("leaves 2; {fronts}; mark c 2", :needed)
      == "front 1 panel between leaf 1 and leaf 2; front 1 slip between leaf 1 and leaf 2; "
        + "back 1v; back 1.fold1v; back 2v"
    expect rows("leaves 3; missing 2; {fronts}; mark c 3", :needed)
      == "front 1 panel between leaf 1 and leaf 3; front 1 slip between leaf 1 and leaf 3; "
        + "back 1v; back 1.fold1v; back 3v"
  })
}

test "a panel between two marked neighbors is asked for" with scenarios {
  with_tool(() => {
    log = "leaves 2; shot a; shot a2; foldout p; shot b; mark a 1; mark b 2; turn; shot c; shot d"
    expect rows(log, :disagreeing)
      == "fronts between leaf 1 and leaf 2 1 0; backs of the panels between leaf 2 and leaf 1 0 1"
    expect rows(log, :needed) == "front 1 panel between leaf 1 and leaf 2"
    expect rows("{log}; pickup x 1.fold1r", :needed) == "back 1.fold1v"
  })
}

test "a panel with no place may turn out to be a marked leaf's" with scenarios {
  with_tool(() => {
    log = "leaves 2; shot f1; shot f2; foldout p; shot again; mark again 2; "
      + "turn; shot b2; foldout q; shot b1; pickup x 1r; pickup y 2.fold1r"
    expect rows(log, :new_order) == "1 x b1; 2 again b2; 2.fold1 y q"
    expect rows(log, :disagreeing)
      == "fronts between the front cover and leaf 2 2 1; fronts of the foldout on leaf 2 0 1"
    expect rows(log, :needed) == "none"
  })
}

test "slips and panels with no place are listed as the pass met their stretches" with scenarios {
  with_tool(() => {
    log =
      "leaves 5; turn; slip a; shot b; foldout c; shot d; mark d 3; shot e; foldout f; foldout g"
    expect rows(log, :needed)
      == "front 1r to 5r; back 1v to 2v; back 4v to 5v; "
        + "back 1 panel between the back cover and leaf 3; "
        + "back 1 slip between the back cover and leaf 3; "
        + "back 2 panels between leaf 3 and the front cover"
  })
}

// This test and the next show README.md's limit for a marked leaf that was shot twice.
test "two stretches that meet at a marked leaf each count its panels" with scenarios {
  with_tool(() => {
    log = "leaves 2; shot f1; foldout p1; shot again; foldout p2; shot f2; shot twice; foldout r; "
      + "mark f1 1; mark f2 2; turn; shot b2; foldout s; shot b1; foldout q2; pickup x 2.fold1r"
    expect run_log(log).stdout == """
      Old reading order:
        leaf  front  back
        1     f1     -
        2     p1     -
        3     again  x
        4     p2     q2
        5     f2     b1
        6     twice  s
        7     r      b2

      New reading order:
        leaf     front  back
        1        f1     b1
        1.fold1  p1     q2
        2        f2     b2
        2.fold1  x      s

      Images with different names:
        image  old  new
        p1     2r   1.fold1r
        again  3r   -
        p2     4r   -
        f2     5r   2r
        twice  6r   -
        r      7r   -
        b2     7v   2v
        s      6v   2.fold1v
        b1     5v   1v
        q2     4v   1.fold1v
        x      3v   2.fold1r

      Replaced shots: none

      Shots with no label:
        image  shows
        again  front of a leaf
        p2     front of a panel
        twice  front of a leaf
        r      front of a panel

      Counts that disagree:
        where                                     counted  expected
        fronts between leaf 1 and leaf 2          1        0
        fronts between leaf 2 and the back cover  1        0
        fronts of the foldout on leaf 2           0        1

      Pages that need another photograph: none

      """

    mended = "{log}; amend again extra; amend twice extra"
    expect rows(mended, :new_order) == "1 f1 b1; 1.fold1 p1 -; 1.fold2 p2 -; 2 f2 b2; 2.fold1 x s"
    expect rows(mended, :needed) == "back 1.fold1v; back 1.fold2v"
  })
}

test "a marked leaf's panels keep their labels beside a panel with no place" with scenarios {
  with_tool(() => {
    log = "leaves 1; shot f1; foldout p1; shot again; foldout p2; mark again 1; "
      + "turn; shot b1; foldout q2"
    expect run_log(log).stdout == """
      Old reading order:
        leaf  front  back
        1     f1     -
        2     p1     -
        3     again  q2
        4     p2     b1

      New reading order:
        leaf     front  back
        1        again  b1
        1.fold1  p2     -

      Images with different names:
        image  old  new
        f1     1r   -
        p1     2r   -
        again  3r   1r
        p2     4r   1.fold1r
        b1     4v   1v
        q2     3v   -

      Replaced shots: none

      Shots with no label:
        image  shows
        f1     front of a leaf
        p1     front of a panel
        q2     back of a panel

      Counts that disagree:
        where                                                   counted  expected
        fronts between the front cover and leaf 1               1        0
        backs of the panels between leaf 1 and the front cover  1        2

      Pages that need another photograph:
        side   pages
        front  1 panel between the front cover and leaf 1
        back   1.fold1v

      """

    mended = "{log}; amend again extra; mark f1 1"
    expect rows(mended, :new_order) == "1 f1 b1; 1.fold1 p1 -; 1.fold2 p2 -"
    expect rows(mended, :needed) == "back 1.fold1v; back 1.fold2v"
  })
}
