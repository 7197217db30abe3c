// Images that are rejected.
import server/scenarios
import ../main { rows, run_log, with_tool }

test "a rejection brings back an earlier take, or asks for the page again" with scenarios {
  with_tool(() => {
    fronts = "shot a; retake a2; retake a3; shot b; shot c; reject c dark; retake c2"
    found = "reject a3 soft; reject e thumb   in view # lower corner; reject a3 out of focus"
    expect run_log("leaves 3; {fronts}; turn; shot d; shot e; shot f; {found}").stdout == """
      Old reading order:
        leaf  front  back
        1     a3     f
        2     b      e
        3     c2     d

      New reading order:
        leaf  front  back
        1     a2     f
        2     b      -
        3     c2     d

      Images with different names: none

      Replaced shots:
        image  page  replaced by
        a      1r    a2

      Shots set aside:
        image  page  why
        a3     1r    rejected: out of focus
        c      3r    rejected: dark
        e      2v    rejected: thumb in view

      Shots with no label: none

      Counts that disagree: none

      Pages that need another photograph:
        side  pages
        back  2v

      """
  })
}

test "a slip keeps its row with no image left, and leaves share one" with scenarios {
  with_tool(() => {
    log = "leaves 3; shot a; slip s; shot b; shot c; turn; shot d; shot e; slip t; shot f; "
      + "pickup p 1v; reject p wrong page; reject s glare; reject t glare; "
      + "reject b dark; reject c dark; reject d dark; reject e dark"
    expect rows(log, :new_order) == "1 a f; 1.slip1 - -; 2 to 3 - -"
    expect rows(log, :renamed)
      == "s 2r 1.slip1r; b 3r 2r; c 4r 3r; d 4v 3v; e 3v 2v; t 2v 1.slip1v; p 0v 1v"
    expect rows(log, :replaced) == "none"
    expect rows(log, :set_aside)
      == "s 1.slip1r rejected: glare; b 2r rejected: dark; c 3r rejected: dark; "
        + "d 3v rejected: dark; e 2v rejected: dark; t 1.slip1v rejected: glare; "
        + "p 1v rejected: wrong page"
    expect rows(log, :needed) == "front 1.slip1r; front 2r to 3r; back 1.slip1v; back 2v to 3v"
  })
}

test "a rejected pickup still names its slip or panel" with scenarios {
  with_tool(() => {
    sheet = each("1.slip1", "1.fold1")
    log = "leaves 1; shot a; turn; shot b; pickup p {sheet}r; reject p blurred"
    expect rows(log, :new_order) == "1 a b; {sheet} - -"
    expect rows(log, :needed) == "front {sheet}r; back {sheet}v"
  })
}

test "a rejected image keeps its mark, and is counted even with no label" with scenarios {
  with_tool(() => {
    log = "leaves 3; shot a; retake a2; slip s; shot b; mark b 3; "
      + "reject a2 blurred; reject s blurred; reject b blurred; turn; shot c; shot d; shot e"
    expect rows(log, :new_order) == "1 - e; 2 - d; 3 - c"
    expect rows(log, :replaced) == "none"
    expect rows(log, :set_aside)
      == "a2 - rejected: blurred; s - rejected: blurred; b 3r rejected: blurred"
    expect rows(log, :unlabeled) == "a front of a leaf"
    expect rows(log, :disagreeing)
      == "fronts between the front cover and leaf 3 1 2; "
        + "backs of the slips between leaf 3 and the front cover 0 1"
    expect rows(log, :needed) == "front 1r to 3r; front 1 slip between the front cover and leaf 3"
  })
}
