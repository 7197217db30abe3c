// Logs that are refused, and which of their mistakes is reported.
import server/scenarios
import ../main { expect_refusal, run_log, with_tool }

test "a mistake is reported with its line" with scenarios {
  with_tool(() => {
    expect_refusal("# MS 41; ; shot", "line 3: expected `shot IMAGE`")
    expect_refusal("turn; turn", "line 2: the volume has already been turned")
    expect_refusal("shot a", "the log has no `leaves COUNT` line")
    expect_refusal("shot a; slip a", "line 2: there's already an image named a")
    expect_refusal("shot a; retake b of b", "line 2: there's no earlier image named b")
  })
}

test "an image can't have the name that's printed for no image" with scenarios {
  with_tool(() => {
    expect_refusal(
      "leaves 1; shot a; {each("shot -", "retake -", "slip -", "foldout -", "pickup - 1v")}",
      "line 3: an image can't be named -, which stands for no image",
    )
  })
}

test "a retake can't guess which image it replaces" with scenarios {
  with_tool(() => {
    expect_refusal(
      each("leaves 2; ; retake b", "shot a; skip; retake b", "shot a; turn; retake b"),
      "line 3: say which image this replaces, with `of EARLIER`",
    )
  })
}

test "marks and missing leaves have to fit the volume" with scenarios {
  with_tool(() => {
    expect_refusal("slip a; mark a 1", "line 2: only a `shot` or a retake of one can be marked")
    expect_refusal("leaves 2; missing 3", "missing leaf 3 isn't among the 2 in the count")
    expect_refusal("leaves 2; missing 0", "missing leaf 0 isn't among the 2 in the count")
    expect_refusal(
      "leaves 2; shot a; mark a 2; {each("leaves 1", "missing 2")}",
      "the fronts have a mark for leaf 2, which isn't in the volume",
    )
    earlier = each(1, 2)
    expect_refusal(
      "leaves 2; turn; shot a; shot b; mark b 2; mark a {earlier}",
      "the backs have a mark for leaf 2 after one for leaf {earlier}",
    )
  })
}

test "the backs' marks have to come in reverse" with scenarios {
  with_tool(() => {
    expect_refusal(
      "leaves 2; shot f1; shot f2; turn; shot b2; shot b1; mark b2 1; mark b1 2",
      "the backs have a mark for leaf 2 after one for leaf 1",
    )
  })
}

test "a correction needs an earlier image, and only a rejection can name a pickup" with scenarios {
  with_tool(() => {
    log = "leaves 1; pickup p 1r; retake q"
    expect_refusal(
      "{log}; {each("reject a dark", "amend a slip", "skip before a")}; shot a",
      "line 4: there's no earlier image named a",
    )
    expect_refusal(
      "{log}; amend p pickup",
      "line 4: expected `amend IMAGE shot|slip|foldout|extra`",
    )
    expect_refusal(
      "{log}; {each("amend p shot", "amend q extra", "skip before p", "skip after q")}",
      "line 4: a pickup isn't part of a pass, so it can't be amended or have a late skip",
    )
  })
}

test "a comment can't swallow the lines after a bare carriage return" with scenarios {
  with_tool(() => {
    expect_refusal(
      "leaves 1; shot a # blurred\rretake b\rturn\rshot c\r",
      "line 2: the line has a line break other than LF or CR LF",
    )
  })
}

test "of two mistakes, the first is reported" with scenarios {
  with_tool(() => {
    wrong_in_itself = each("shot", "shot a", "retake b of c")
    expect_refusal(
      "slip a; mark a 1; {wrong_in_itself}",
      "line 2: only a `shot` or a retake of one can be marked",
    )
    expect run_log("slip a; {wrong_in_itself}; mark a 1").stderr.starts_with("leaves: line 2: ")
  })
}

test "a mistake doesn't hide a correction from the lines above it" with scenarios {
  with_tool(() => {
    log = "leaves 1; slip s; foldout p; shot; {each("", "shot s", "turn; turn")}"
    expect_refusal("{log}; amend s shot", "line 4: expected `shot IMAGE`")
    expect_refusal(log, "line 3: a foldout has to follow its leaf, with no slip between them")
  })
}

test "marks, pickups and missing leaves are checked against the count last" with scenarios {
  with_tool(() => {
    expect_refusal(
      "leaves 1; shot a; {each("mark a 2", "pickup p 2r", "missing 2")}; shot",
      "line 4: expected `shot IMAGE`",
    )
  })
}
