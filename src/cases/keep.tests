// Choosing a take with `keep`.
import server/scenarios
import ../main { after_pickup, expect_refusal, rows, run_log, with_tool }

test "a kept image replaces its page's other takes, even the later ones" with scenarios {
  with_tool(() => {
    log = "leaves 2; shot a; retake a2; retake a3; shot b; turn; shot c; shot d"
    expect run_log("{log}; keep a  # the raking light was best; keep c").stdout == """
      Old reading order:
        leaf  front  back
        1     a3     d
        2     b      c

      New reading order:
        leaf  front  back
        1     a      d
        2     b      c

      Images with different names: none

      Replaced shots:
        image  page  replaced by
        a2     1r    a
        a3     1r    a

      Shots with no label: none

      Counts that disagree: none

      Pages that need another photograph: none

      """
  })
}

test "a later photograph or a later keep replaces a kept image" with scenarios {
  with_tool(() => {
    log = "leaves 2; shot a; retake a2; retake a3; shot b; retake b2; keep a; keep b; "
      + "turn; shot c; shot d; keep a2; retake b3 of b"
    expect rows(log, :old_order) == "0 - b3; 1 a3 d; 2 b2 c"
    expect rows(log, :new_order) == "1 a2 d; 2 b3 c"
    expect rows(log, :renamed) == "b3 0v 2r"
    expect rows(log, :replaced) == "a 1r a2; a3 1r a2; b 2r b3; b2 2r b3"
  })
}

test "a keep chooses among a page's panels and pickups too" with scenarios {
  with_tool(() => {
    log = "leaves 2; shot a; foldout f; retake f2; shot b; turn; shot c; shot d; foldout g; "
      + "pickup p 2r; pickup q 1v; pickup r 1v; keep f; keep b; keep q"
    expect rows(log, :old_order) == "-2 - r; -1 - q; 0 - p; 1 a g; 2 f2 d; 3 b c"
    expect rows(log, :new_order) == "1 a q; 1.fold1 f g; 2 b c"
    expect rows(log, :replaced) == "f2 1.fold1r f; d 1v q; p 2r b; r 1v q"
    expect rows(log, :needed) == "none"
  })
}

test "a kept image with no label replaces its other takes" with scenarios {
  with_tool(() => {
    log = "leaves 3; shot a; retake a2; shot b; keep a; turn; shot c; shot d; shot e"
    expect rows(log, :new_order) == "1 - e; 2 - d; 3 - c"
    expect rows(log, :replaced) == "a2 - a"
    expect rows(log, :unlabeled) == "a front of a leaf; b front of a leaf"
    expect rows(log, :disagreeing) == "fronts between the front cover and the back cover 2 3"
    expect rows(log, :needed) == "front 1r to 3r"
  })
}

test "a keep follows its image's last label, and doesn't move a plain retake" with scenarios {
  with_tool(() => {
    log = "leaves 3; shot a; shot s; retake s2; shot b; keep s; retake b2; "
      + "turn; shot c; shot d; slip t; shot e; amend s slip; skip before b"
    expect rows(log, :old_order) == "0 - e; 1 a t; 2 s2 d; 3 b2 c"
    expect rows(log, :new_order) == "1 a e; 1.slip1 s t; 2 - d; 3 b2 c"
    expect rows(log, :replaced) == "s2 1.slip1r s; b 3r b2"
    expect rows(log, :needed) == "front 2r"

    // The kept image moves away from the first pickup's page, and onto the second's.
    moved = "leaves 2; shot a; pickup p 1r; pickup q 2r; keep a; skip before a"
    expect rows(moved, :new_order) == "1 p -; 2 a -"
  })
}

test "a rejected or extra image isn't chosen, even if it's kept" with scenarios {
  with_tool(() => {
    log = "leaves 1; shot a; retake b; retake c; shot x; retake y"
    found = "reject a dark; amend x extra"
    both = each("keep a; keep x; {found}", "{found}; keep a; keep x")
    expect run_log("{log}; {both}") == run_log("{log}; {found}")
    expect rows("{log}; {both}", :new_order) == "1 c -"
  })
}

test "a rejection brings back the image that was kept before" with scenarios {
  with_tool(() => {
    log = "leaves 1; shot a; retake b; retake c; keep a"
    undone = each("keep b; reject b soft", "retake d; reject d soft")
    expect rows("{log}; {undone}", :new_order) == "1 a -"
  })
}

test "a keep needs one earlier image, and doesn't take up the pass again" with scenarios {
  with_tool(() => {
    expect_refusal("leaves 1; shot a; keep b; retake b", "line 3: there's no earlier image named b")
    expect_refusal(
      "leaves 1; shot a; retake b; {each("keep", "keep a b")}",
      "line 4: expected `keep IMAGE`",
    )
    expect_refusal(
      "leaves 2; shot a; shot b; pickup p 1r; keep b; {each("slip s", "foldout s")}",
      "line 6: {after_pickup}",
    )
    expect_refusal(
      "leaves 2; shot a; {each("skip", "turn")}; keep a; retake b",
      "line 5: say which image this replaces, with `of EARLIER`",
    )
  })
}
