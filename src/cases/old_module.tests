// The old module's reading order, and where its names differ from the new ones.
import server/scenarios
import ../main { rows, with_tool }

test "the old module takes a slip, a foldout or a late retake for a leaf" with scenarios {
  with_tool(() => {
    extra = each("slip x", "foldout x", "retake x of a")
    expect rows("leaves 3; shot a; shot b; {extra}; shot c", :old_order)
      == "1 a -; 2 b -; 3 x -; 4 c -"
  })
}

test "the old module follows a retake of the latest shot, and a skip" with scenarios {
  with_tool(() => {
    log = "leaves 2; shot a; retake b; retake c of b; shot d; turn; skip; shot e"
    expect rows(log, :old_order) == "1 c e; 2 d -"
  })
}

test "a second retake isn't late just because it names the first shot" with scenarios {
  with_tool(() => {
    log = "leaves 2; shot a; retake b of a; retake c of a; shot d; turn; shot e; shot f"
    expect rows(log, :old_order) == "1 c f; 2 d e"
    expect rows(log, :renamed) == "none"
  })
}

test "a retake of a page's shot is late after a pickup of that page" with scenarios {
  with_tool(() => {
    log = "leaves 2; shot f1; pickup p 1r; retake r of f1; shot f2; turn; shot b2; shot b1; "
      + "reject r blurred; keep r"
    expect rows(log, :old_order) == "1 f1 -; 2 p -; 3 r b1; 4 f2 b2"
    expect rows(log, :new_order) == "1 p b1; 2 f2 b2"
    expect rows(log, :set_aside) == "r 1r rejected: blurred"
  })
}

test "the old module can give two images one label" with scenarios {
  with_tool(() => {
    log = "shot a; shot b; turn; shot c; leaves 3; shot d; shot e"
    expect rows(log, :old_order) == "1 a e; 2 b c, d"
  })
}

test "the two labelings agree on a session that the old module can follow" with scenarios {
  with_tool(() => {
    expect rows("leaves 2; shot a; retake b; shot c; turn; skip; shot d", :renamed) == "none"
  })
}

test "a foldout or a late retake shifts the old labels, and not the new" with scenarios {
  with_tool(() => {
    expect rows("leaves 2; shot a; foldout b; shot c", :renamed) == "b 2r 1.fold1r; c 3r 2r"
    expect rows("leaves 3; shot a; shot b; retake c of a; shot d", :renamed) == "c 3r 1r; d 4r 3r"
  })
}

test "the old module pairs across a missed back, and the new labeling doesn't" with scenarios {
  with_tool(() => {
    log = "leaves 2; shot a; shot b; turn; shot c"
    expect rows(log, :old_order) == "1 a -; 2 b c"
    expect rows(log, :new_order) == "1 a -; 2 b -"
    expect rows(log, :renamed) == "c 2v -"
  })
}
