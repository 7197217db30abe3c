// These tests run the real main, and the real C module, on a simulated machine. So do those in
// cases/, which has a file for each subject, and uses the helpers here.
import server/scenarios { CommandResult, run_command, start_command, write_file }
import ./helpers { Section, rows_of }

pub fn with_tool(scene: fn()) {
  scenarios.run(main, autostart: false, files: [("log", "leaves 1\nshot a\n")], scene)
}

// The logs in these tests have "; " between their lines.
pub fn run_log(log: Str) -> CommandResult { run_command("", input: log.replace("; ", "\n")) }

// Runs a log, and returns `rows_of` one section of its report with "; " between them.
pub fn rows(log: Str, section: Section) -> Text {
  outcome = run_log(log)
  expect outcome.exit_code == 0 and outcome.stderr == ""
  found = rows_of(outcome.stdout, section)
  if found.is_empty() { "none" } else { found.join("; ") }
}

pub fn expect_refusal(log: Str, message: Str) {
  expect run_log(log) == CommandResult { exit_code: 1, stderr: "leaves: {message}\n" }
}

// The refusal of a `foldout` or a `slip` that follows a pickup.
pub const after_pickup =
  "after a pickup, log this image as a `pickup` of its own or, if it belongs to "
    + "the pass, above the pickup"

test "marks and missing leaves have to fit the volume" with scenarios {
  with_tool(() => {
    expect_refusal("slip a; mark a 1", "line 2: only a `shot` or a retake of one can be marked")
    expect_refusal("leaves 2; missing 3", "missing leaf 3 isn't among the 2 in the count")
    expect_refusal("leaves 2; missing 0", "missing leaf 0 isn't among the 2 in the count")
    expect_refusal(
      "leaves 2; shot a; mark a 2; {each("leaves 1", "missing 2")}",
      "the fronts have a mark for leaf 2, which isn't in the volume",
    )
    earlier = each(1, 2)
    expect_refusal(
      "leaves 2; turn; shot a; shot b; mark b 2; mark a {earlier}",
      "the backs have a mark for leaf 2 after one for leaf {earlier}",
    )
  })
}

test "the backs' marks have to come in reverse" with scenarios {
  with_tool(() => {
    expect_refusal(
      "leaves 2; shot f1; shot f2; turn; shot b2; shot b1; mark b2 1; mark b1 2",
      "the backs have a mark for leaf 2 after one for leaf 1",
    )
  })
}

test "pickups supply the pages that were needed, and move no others" with scenarios {
  with_tool(() => {
    log = "leaves 2; skip; slip a; pickup b 1r; shot c; turn; shot d"
    expect rows(log, :needed) == "back 1v; back 1.slip1v; back 2v"

    done = "{log}; pickup e 1v; pickup f 1.slip1v; pickup g 2v; retake h"
    expect rows(done, :needed) == "none"
    expect rows(done, :new_order) == "1 b e; 1.slip1 a f; 2 c h"
  })
}

test "the latest shot of a page is chosen, be it a pickup or not" with scenarios {
  with_tool(() => {
    expect rows("leaves 1; shot a; pickup b 1r", :replaced) == "a 1r b"
    expect rows("leaves 1; pickup a 1r; shot b", :replaced) == "a 1r b"
    expect rows("leaves 1; shot a; pickup b 1r; retake c of a", :replaced) == "a 1r c; b 1r c"
  })
}

test "a pickup has to be of a page that the volume has room for" with scenarios {
  with_tool(() => {
    label = each("0r", "0.fold1r", "2v", "2.slip1r", "4r")
    expect_refusal(
      "leaves 3; missing 2; pickup a {label}",
      "there's a pickup for {label}, which isn't in the volume",
    )
    expect rows("pickup a 0.slip1r; pickup b 1v; leaves 1", :needed) == "front 1r; back 0.slip1v"
  })
}

test "an image can't have the name that's printed for no image" with scenarios {
  with_tool(() => {
    expect_refusal(
      "leaves 1; shot a; {each("shot -", "retake -", "slip -", "foldout -", "pickup - 1v")}",
      "line 3: an image can't be named -, which stands for no image",
    )
  })
}

test "a foldout or a slip can't guess which leaf it's at after a pickup" with scenarios {
  with_tool(() => {
    insert = each("foldout q", "slip q")
    expect_refusal(
      "leaves 2; shot a; shot b; turn; shot c; shot d; pickup p 2r; {insert}",
      "line 8: {after_pickup}",
    )
    expect_refusal(
      "leaves 2; shot a; pickup p 1r; retake r; {insert}; shot b",
      "line 5: {after_pickup}",
    )
    expect_refusal("leaves 2; pickup p 1r; {insert}", "line 3: {after_pickup}")
  })
}

test "a shot, a skip or the turn takes up the pass again after a pickup" with scenarios {
  with_tool(() => {
    fronts = "shot a; pickup p 1r; {each("shot b", "skip")}; foldout q; pickup r 2r"
    expect rows("leaves 2; {fronts}; turn; slip s; shot c; foldout t; shot d", :new_order)
      == "1 p d; 2 r c; 2.fold1 q t; 2.slip1 - s"
  })
}

test "a retake can't guess which image it replaces" with scenarios {
  with_tool(() => {
    expect_refusal(
      each("leaves 2; ; retake b", "shot a; skip; retake b", "shot a; turn; retake b"),
      "line 3: say which image this replaces, with `of EARLIER`",
    )
  })
}

test "a mistake doesn't hide a correction from the lines above it" with scenarios {
  with_tool(() => {
    log = "leaves 1; slip s; foldout p; shot; {each("", "shot s", "turn; turn")}"
    expect_refusal("{log}; amend s shot", "line 4: expected `shot IMAGE`")
    expect_refusal(log, "line 3: a foldout has to follow its leaf, with no slip between them")
  })
}

test "a correction needs an earlier image, and only a rejection can name a pickup" with scenarios {
  with_tool(() => {
    log = "leaves 1; pickup p 1r; retake q"
    expect_refusal(
      "{log}; {each("reject a dark", "amend a slip", "skip before a")}; shot a",
      "line 4: there's no earlier image named a",
    )
    expect_refusal(
      "{log}; amend p pickup",
      "line 4: expected `amend IMAGE shot|slip|foldout|extra`",
    )
    expect_refusal(
      "{log}; {each("amend p shot", "amend q extra", "skip before p", "skip after q")}",
      "line 4: a pickup isn't part of a pass, so it can't be amended or have a late skip",
    )
  })
}

test "a kept image replaces its page's other takes, even the later ones" with scenarios {
  with_tool(() => {
    log = "leaves 2; shot a; retake a2; retake a3; shot b; turn; shot c; shot d"
    expect run_log("{log}; keep a  # the raking light was best; keep c").stdout == """
      Old reading order:
        leaf  front  back
        1     a3     d
        2     b      c

      New reading order:
        leaf  front  back
        1     a      d
        2     b      c

      Images with different names: none

      Replaced shots:
        image  page  replaced by
        a2     1r    a
        a3     1r    a

      Shots with no label: none

      Counts that disagree: none

      Pages that need another photograph: none

      """
  })
}

test "a later photograph or a later keep replaces a kept image" with scenarios {
  with_tool(() => {
    log = "leaves 2; shot a; retake a2; retake a3; shot b; retake b2; keep a; keep b; "
      + "turn; shot c; shot d; keep a2; retake b3 of b"
    expect rows(log, :old_order) == "0 - b3; 1 a3 d; 2 b2 c"
    expect rows(log, :new_order) == "1 a2 d; 2 b3 c"
    expect rows(log, :renamed) == "b3 0v 2r"
    expect rows(log, :replaced) == "a 1r a2; a3 1r a2; b 2r b3; b2 2r b3"
  })
}

test "a keep chooses among a page's panels and pickups too" with scenarios {
  with_tool(() => {
    log = "leaves 2; shot a; foldout f; retake f2; shot b; turn; shot c; shot d; foldout g; "
      + "pickup p 2r; pickup q 1v; pickup r 1v; keep f; keep b; keep q"
    expect rows(log, :old_order) == "-2 - r; -1 - q; 0 - p; 1 a g; 2 f2 d; 3 b c"
    expect rows(log, :new_order) == "1 a q; 1.fold1 f g; 2 b c"
    expect rows(log, :replaced) == "f2 1.fold1r f; d 1v q; p 2r b; r 1v q"
    expect rows(log, :needed) == "none"
  })
}

test "a kept image with no label replaces its other takes" with scenarios {
  with_tool(() => {
    log = "leaves 3; shot a; retake a2; shot b; keep a; turn; shot c; shot d; shot e"
    expect rows(log, :new_order) == "1 - e; 2 - d; 3 - c"
    expect rows(log, :replaced) == "a2 - a"
    expect rows(log, :unlabeled) == "a front of a leaf; b front of a leaf"
    expect rows(log, :disagreeing) == "fronts between the front cover and the back cover 2 3"
    expect rows(log, :needed) == "front 1r to 3r"
  })
}

test "a keep follows its image's last label, and doesn't move a plain retake" with scenarios {
  with_tool(() => {
    log = "leaves 3; shot a; shot s; retake s2; shot b; keep s; retake b2; "
      + "turn; shot c; shot d; slip t; shot e; amend s slip; skip before b"
    expect rows(log, :old_order) == "0 - e; 1 a t; 2 s2 d; 3 b2 c"
    expect rows(log, :new_order) == "1 a e; 1.slip1 s t; 2 - d; 3 b2 c"
    expect rows(log, :replaced) == "s2 1.slip1r s; b 3r b2"
    expect rows(log, :needed) == "front 2r"

    // The kept image moves away from the first pickup's page, and onto the second's.
    moved = "leaves 2; shot a; pickup p 1r; pickup q 2r; keep a; skip before a"
    expect rows(moved, :new_order) == "1 p -; 2 a -"
  })
}

test "a rejected or extra image isn't chosen, even if it's kept" with scenarios {
  with_tool(() => {
    log = "leaves 1; shot a; retake b; retake c; shot x; retake y"
    found = "reject a dark; amend x extra"
    both = each("keep a; keep x; {found}", "{found}; keep a; keep x")
    expect run_log("{log}; {both}") == run_log("{log}; {found}")
    expect rows("{log}; {both}", :new_order) == "1 c -"
  })
}

test "a rejection brings back the image that was kept before" with scenarios {
  with_tool(() => {
    log = "leaves 1; shot a; retake b; retake c; keep a"
    undone = each("keep b; reject b soft", "retake d; reject d soft")
    expect rows("{log}; {undone}", :new_order) == "1 a -"
  })
}

test "a keep needs one earlier image, and doesn't take up the pass again" with scenarios {
  with_tool(() => {
    expect_refusal("leaves 1; shot a; keep b; retake b", "line 3: there's no earlier image named b")
    expect_refusal(
      "leaves 1; shot a; retake b; {each("keep", "keep a b")}",
      "line 4: expected `keep IMAGE`",
    )
    expect_refusal(
      "leaves 2; shot a; shot b; pickup p 1r; keep b; {each("slip s", "foldout s")}",
      "line 6: {after_pickup}",
    )
    expect_refusal(
      "leaves 2; shot a; {each("skip", "turn")}; keep a; retake b",
      "line 5: say which image this replaces, with `of EARLIER`",
    )
  })
}

test "a mistake is reported with its line" with scenarios {
  with_tool(() => {
    expect_refusal("# MS 41; ; shot", "line 3: expected `shot IMAGE`")
    expect_refusal("turn; turn", "line 2: the volume has already been turned")
    expect_refusal("shot a", "the log has no `leaves COUNT` line")
    expect_refusal("shot a; slip a", "line 2: there's already an image named a")
    expect_refusal("shot a; retake b of b", "line 2: there's no earlier image named b")
  })
}

test "of two mistakes, the first is reported" with scenarios {
  with_tool(() => {
    wrong_in_itself = each("shot", "shot a", "retake b of c")
    expect_refusal(
      "slip a; mark a 1; {wrong_in_itself}",
      "line 2: only a `shot` or a retake of one can be marked",
    )
    expect run_log("slip a; {wrong_in_itself}; mark a 1").stderr.starts_with("leaves: line 2: ")
  })
}

test "marks, pickups and missing leaves are checked against the count last" with scenarios {
  with_tool(() => {
    expect_refusal(
      "leaves 1; shot a; {each("mark a 2", "pickup p 2r", "missing 2")}; shot",
      "line 4: expected `shot IMAGE`",
    )
  })
}

test "a comment can't swallow the lines after a bare carriage return" with scenarios {
  with_tool(() => {
    expect_refusal(
      "leaves 1; shot a # blurred\rretake b\rturn\rshot c\r",
      "line 2: the line has a line break other than LF or CR LF",
    )
  })
}

test "the log may be a file, which has to exist" with scenarios {
  with_tool(() => {
    expect run_command("log") == run_log("leaves 1; shot a")
    expect run_command("x")
      == CommandResult { exit_code: 2, stderr: "leaves: \"x\": no such file or folder\n" }
  })
}

test "a reader that goes away ends the tool with 141" with scenarios {
  with_tool(() => {
    process = start_command("log")
    process.close_output()
    expect process.wait_for_exit(1m) == 141
  })
}
