// Lines that are amended to another kind, or to an extra.
import server/scenarios
import ../helpers { Section }
import ../main { after_pickup, expect_refusal, rows, run_log, with_tool }

test "an extra and its retakes aren't counted, and their marks are ignored" with scenarios {
  with_tool(() => {
    log = "leaves 3; shot a; shot b; mark b 2; foldout p; shot x; mark x 2; retake x2; foldout y; "
      + "shot c; turn; shot d; shot e; foldout q; shot f; "
      + "reject y creased; amend x2 extra; amend y extra; retake x3 of x"
    expect rows(log, :old_order) == "1 a -; 2 b x3; 3 p f; 4 x2 q; 5 y e; 6 c d"
    expect rows(log, :new_order) == "1 a f; 2 b e; 2.fold1 p q; 3 c d"
    expect rows(log, :renamed)
      == "p 3r 2.fold1r; x 4r -; x2 4r -; y 5r -; c 6r 3r; "
        + "d 6v 3v; e 5v 2v; q 4v 2.fold1v; f 3v 1v; x3 2v -"
    expect rows(log, :set_aside) == "x - extra; x2 - extra; y - extra; x3 - extra"
    for section in [Section.replaced, :unlabeled, :disagreeing, :needed] {
      expect rows(log, section) == "none"
    }
  })
}

test "the latest amendment of a line counts, whichever take it names" with scenarios {
  with_tool(() => {
    log = "leaves 2; shot a; shot s; shot b; slip p; retake p2; "
      + "turn; shot c; foldout q; slip t; shot d; amend s extra; amend p2 foldout; amend s slip"
    expect rows(log, :old_order) == "1 a d; 2 s t; 3 b q; 4 p2 c"
    expect rows(log, :new_order) == "1 a d; 1.slip1 s t; 2 b c; 2.fold1 p2 q"
    expect rows(log, :replaced) == "p 2.fold1r p2"
    expect rows(log, :needed) == "none"
    expect not run_log(log).stdout.contains(Section.set_aside.title)
  })
}

test "the corrected log decides whether a line is allowed where it stands" with scenarios {
  with_tool(() => {
    log = "leaves 2; shot a; slip b; foldout p; mark b 2; amend b shot; "
      + "turn; shot c; foldout q; shot d"
    expect rows(log, :new_order) == "1 a d; 2 b c; 2.fold1 p q"
    expect_refusal(
      "leaves 2; shot a; shot b; foldout p; turn; shot c; shot d; amend b slip",
      "line 4: a foldout has to follow its leaf, with no slip between them",
    )
    expect_refusal(
      "leaves 1; shot a; amend a slip; mark a 1",
      "line 4: only a `shot` or a retake of one can be marked",
    )
  })
}

test "an extra may follow a pickup, but doesn't take up the pass again" with scenarios {
  with_tool(() => {
    log = "leaves 1; shot a; pickup p 1r"
    expect rows("{log}; slip x; amend x extra", :set_aside) == "x - extra"
    expect_refusal("{log}; shot x; slip s; amend x extra", "line 5: {after_pickup}")
  })
}
