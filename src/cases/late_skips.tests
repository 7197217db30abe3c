// Missed leaves that are logged afterward, by `skip before` or `skip after`.
import server/scenarios
import ../main { after_pickup, expect_refusal, rows, with_tool }

test "a late skip adds a leaf, and doesn't change what a retake replaces" with scenarios {
  with_tool(() => {
    log = "leaves 4; shot a; slip s; shot c; skip after c; retake c2; "
      + "turn; shot d; shot e; shot f; slip t; shot g; skip before c2"
    expect rows(log, :old_order) == "-1 - g; 0 - t; 1 a f; 2 s e; 3 c2 d"
    expect rows(log, :new_order) == "1 a g; 1.slip1 s t; 2 - f; 3 c2 e; 4 - d"
    expect rows(log, :replaced) == "c 3r c2"
    expect rows(log, :needed) == "front 2r; front 4r"
  })
}

test "a late skip after a leaf leaves it its foldout" with scenarios {
  with_tool(() => {
    log = "leaves 3; shot f1; foldout p; shot f3; turn; shot b3; shot b2; shot b1; foldout q; "
      + "skip after f1"
    expect rows(log, :new_order) == "1 f1 b1; 1.fold1 p q; 2 - b2; 3 f3 b3"
    expect rows(log, :needed) == "front 2r"
  })
}

test "a late skip goes below a leaf's panels as the other corrections leave them" with scenarios {
  with_tool(() => {
    fronts = "shot f1; retake f1b; foldout p1; shot chart; shot p2; slip s; "
      + "shot f3; foldout p3; foldout p4"
    backs = "shot b4; foldout q4; shot b3; foldout q3; slip t; shot b1; foldout q2; foldout q1"
    found = "skip after f1b; amend chart extra; amend p2 foldout; skip after p3; skip after t"
    log = "leaves 4; {fronts}; turn; {backs}; {found}"
    expect rows(log, :new_order)
      == "1 f1b b1; 1.fold1 p1 q1; 1.fold2 p2 q2; 2 - -; 2.slip1 s t; "
        + "3 f3 b3; 3.fold1 p3 q3; 4 - b4; 4.fold1 p4 q4"
    expect rows(log, :disagreeing) == "none"
    expect rows(log, :needed) == "front 2r; front 4r; back 2v"

    // Another late skip ends the leaf's panels, so both missed leaves come before q.
    parted = "leaves 3; shot a; foldout p; foldout q; skip after a; "
      + each("skip after p", "skip before q")
    expect rows(parted, :new_order) == "1 a -; 1.fold1 p -; 2 to 3 - -; 3.fold1 q -"
  })
}

test "a late skip after a leaf doesn't take up the pass after a later pickup" with scenarios {
  with_tool(() => {
    expect_refusal(
      "leaves 2; shot a; foldout p; pickup x 1r; {each("slip s", "foldout q")}; skip after a",
      "line 5: {after_pickup}",
    )
  })
}

test "each late skip counts, even beside an extra" with scenarios {
  with_tool(() => {
    log = "leaves 4; shot a; shot x; shot b; amend x extra; skip after x; "
      + "skip {each("before", "after")} x"
    expect rows(log, :new_order) == "1 a -; 2 to 3 - -; 4 b -"
  })
}

test "a late skip gives a foldout its leaf, and takes up the pass after a pickup" with scenarios {
  with_tool(() => {
    log = "leaves 1; {each("", "pickup a 1r; reject a dark")}; foldout p; skip before p"
    expect rows(log, :new_order) == "1 - -; 1.fold1 p -"
  })
}
