// These tests run the real main, and the real C module, on a simulated machine. So do those in
// cases/, which has a file for each subject, and uses the helpers here.
import server/scenarios { CommandResult, run_command, start_command, write_file }
import ./helpers { Section, rows_of }

pub fn with_tool(scene: fn()) {
  scenarios.run(main, autostart: false, files: [("log", "leaves 1\nshot a\n")], scene)
}

// The logs in these tests have "; " between their lines.
pub fn run_log(log: Str) -> CommandResult { run_command("", input: log.replace("; ", "\n")) }

// Runs a log, and returns `rows_of` one section of its report with "; " between them.
pub fn rows(log: Str, section: Section) -> Text {
  outcome = run_log(log)
  expect outcome.exit_code == 0 and outcome.stderr == ""
  found = rows_of(outcome.stdout, section)
  if found.is_empty() { "none" } else { found.join("; ") }
}

pub fn expect_refusal(log: Str, message: Str) {
  expect run_log(log) == CommandResult { exit_code: 1, stderr: "leaves: {message}\n" }
}

// The refusal of a `foldout` or a `slip` that follows a pickup.
pub const after_pickup =
  "after a pickup, log this image as a `pickup` of its own or, if it belongs to "
    + "the pass, above the pickup"

test "a slip beside a leaf that was missed has no place" with scenarios {
  with_tool(() => {
    expect rows("leaves 3; shot a; mark a 1; slip b; shot c; mark c 3", :new_order)
      == "1 a -; 2 - -; 3 c -"
  })
}

test "marks and missing leaves have to fit the volume" with scenarios {
  with_tool(() => {
    expect_refusal("slip a; mark a 1", "line 2: only a `shot` or a retake of one can be marked")
    expect_refusal("leaves 2; missing 3", "missing leaf 3 isn't among the 2 in the count")
    expect_refusal("leaves 2; missing 0", "missing leaf 0 isn't among the 2 in the count")
    expect_refusal(
      "leaves 2; shot a; mark a 2; {each("leaves 1", "missing 2")}",
      "the fronts have a mark for leaf 2, which isn't in the volume",
    )
    earlier = each(1, 2)
    expect_refusal(
      "leaves 2; turn; shot a; shot b; mark b 2; mark a {earlier}",
      "the backs have a mark for leaf 2 after one for leaf {earlier}",
    )
  })
}

test "the backs' marks have to come in reverse" with scenarios {
  with_tool(() => {
    expect_refusal(
      "leaves 2; shot f1; shot f2; turn; shot b2; shot b1; mark b2 1; mark b1 2",
      "the backs have a mark for leaf 2 after one for leaf 1",
    )
  })
}

test "slips and panels that only one pass saw need their other sides" with scenarios {
  with_tool(() => {
    fronts = "shot a; foldout b; slip c; slip d"
    backs = "slip e; shot f; foldout g; foldout h; slip i"
    log = "leaves 1; {fronts}; turn; {backs}"
    expect rows(log, :needed)
      == "front 0.slip1r; front 1.fold1r; front 1.fold2r; back 1.slip1v; back 1.slip2v"
    expect rows(log, :disagreeing)
      == "fronts of the slips after the front cover 0 1; fronts of the foldout on leaf 1 1 2; "
        + "backs of the slips after leaf 1 1 2"
  })
}

test "a pass that saw too few slips at one place still labels its others" with scenarios {
  with_tool(() => {
    fronts = "slip s0; shot f1; foldout p1; foldout p2; slip s1; slip s2"
    backs = "slip t2; shot b1; foldout q2; foldout q1; slip t0"
    expect run_log("leaves 1; {fronts}; turn; {backs}").stdout == """
      Old reading order:
        leaf  front  back
        1     s0     -
        2     f1     t0
        3     p1     q1
        4     p2     q2
        5     s1     b1
        6     s2     t2

      New reading order:
        leaf     front  back
        0.slip1  s0     t0
        1        f1     b1
        1.fold1  p1     q1
        1.fold2  p2     q2
        1.slip1  s1     -
        1.slip2  s2     -

      Images with different names:
        image  old  new
        s0     1r   0.slip1r
        f1     2r   1r
        p1     3r   1.fold1r
        p2     4r   1.fold2r
        s1     5r   1.slip1r
        s2     6r   1.slip2r
        t2     6v   -
        b1     5v   1v
        q2     4v   1.fold2v
        q1     3v   1.fold1v
        t0     2v   0.slip1v

      Replaced shots: none

      Shots with no label:
        image  shows
        t2     back of a slip

      Counts that disagree:
        where                            counted  expected
        backs of the slips after leaf 1  1        2

      Pages that need another photograph:
        side  pages
        back  1.slip1v
        back  1.slip2v

      """
  })
}

test "seeing no slip or panel where the other pass saw one is a disagreement" with scenarios {
  with_tool(() => {
    expect rows("leaves 2; shot a; slip b; shot c; turn; slip d; shot e; shot f", :disagreeing)
      == "fronts of the slips after leaf 2 0 1; backs of the slips after leaf 1 0 1"
    expect rows("leaves 1; shot a; foldout b; turn; shot c", :disagreeing)
      == "backs of the foldout on leaf 1 0 1"
  })
}

test "a pass isn't said to have seen no slip or panel where it lost count" with scenarios {
  with_tool(() => {
    expect rows("leaves 2; shot a; foldout b; slip c; shot d; turn; shot e", :disagreeing)
      == "backs between the back cover and the front cover 1 2"
  })
}

test "the pass that kept count doesn't label its slips if it shot fewer" with scenarios {
  with_tool(() => {
    log = "leaves 2; shot f1; shot again; slip s1; slip s2; shot f2; mark f1 1; mark f2 2; "
      + "turn; shot b2; slip t2; shot b1"
    expect rows(log, :new_order) == "1 f1 b1; 2 f2 b2"
    expect rows(log, :unlabeled)
      == "again front of a leaf; s1 front of a slip; s2 front of a slip; t2 back of a slip"
    expect rows(log, :disagreeing)
      == "fronts between leaf 1 and leaf 2 1 0; backs of the slips between leaf 2 and leaf 1 1 2"
    expect rows(log, :needed) == "front 2 slips between leaf 1 and leaf 2"
  })
}

test "a marked leaf's panel isn't paired if the other pass shot fewer there" with scenarios {
  with_tool(() => {
    log = "leaves 1; shot f1; foldout p1; shot again; foldout p2; mark f1 1; "
      + "turn; shot b1; foldout q2"
    expect rows(log, :new_order) == "1 f1 b1; 1.fold1 p1 -"
    expect rows(log, :unlabeled) == "again front of a leaf; p2 front of a panel; q2 back of a panel"
    expect rows(log, :disagreeing)
      == "fronts between leaf 1 and the back cover 1 0; "
        + "backs of the panels between the back cover and leaf 1 1 2"
    expect rows(log, :needed) == "front 1 panel between leaf 1 and the back cover; back 1.fold1v"
  })
}

test "a pass that shot too few loses its labels all through the stretch" with scenarios {
  with_tool(() => {
    fronts = "shot f1; slip s1; shot f2; foldout p2; shot f3; slip s3; shot f4; slip s4"
    backs = "slip t4; shot b4; mark b4 4; slip t3; shot b3; shot again; slip t2b; "
      + "shot b2; foldout q2b; foldout q2a; slip t1; shot b1"
    log = "leaves 4; {fronts}; turn; {backs}; pickup x 1.slip1r"
    expect rows(log, :new_order) == "1 f1 -; 1.slip1 x -; 2 f2 -; 3 f3 -; 4 f4 b4; 4.slip1 s4 t4"
    expect rows(log, :disagreeing)
      == "fronts of the panels between the front cover and leaf 4 1 2; "
        + "fronts of the slips between the front cover and leaf 4 2 3; "
        + "backs between leaf 4 and the front cover 4 3"
    expect rows(log, :needed)
      == "back 1v; back 1.slip1v; back 2v to 3v; "
        + "back 2 panels between leaf 4 and the front cover; "
        + "back 2 slips between leaf 4 and the front cover"
  })
}

test "stretches that share an end are compared, and those that overlap aren't" with scenarios {
  with_tool(() => {
    fronts = "shot f1; slip s1; slip s2; shot f3; mark f3 3; shot f4; shot again; "
      + "slip s4; slip s5; shot f5"
    backs = "shot b5; slip t5; shot b4; shot b3; mark b3 3; shot b2; shot twice; mark twice 2; "
      + "slip t2; shot b1"
    log = "leaves 5; {fronts}; turn; {backs}"
    expect rows(log, :new_order) == "1 - b1; 1.slip1 - t2; 2 - twice; 3 f3 b3; 4 - b4; 5 - b5"
    expect rows(log, :disagreeing)
      == "fronts between the front cover and leaf 3 1 2; "
        + "fronts between leaf 3 and the back cover 3 2; backs between leaf 3 and leaf 2 1 0; "
        + "backs of the slips between the back cover and leaf 3 1 2"
    expect rows(log, :needed)
      == "front 1r; front 1.slip1r; front 2r; front 4r to 5r; "
        + "front 1 slip between the front cover and leaf 3; "
        + "front 2 slips between leaf 3 and the back cover"
  })
}

test "pickups supply the pages that were needed, and move no others" with scenarios {
  with_tool(() => {
    log = "leaves 2; skip; slip a; pickup b 1r; shot c; turn; shot d"
    expect rows(log, :needed) == "back 1v; back 1.slip1v; back 2v"

    done = "{log}; pickup e 1v; pickup f 1.slip1v; pickup g 2v; retake h"
    expect rows(done, :needed) == "none"
    expect rows(done, :new_order) == "1 b e; 1.slip1 a f; 2 c h"
  })
}

const lost_foldout = "leaves 3; shot a; foldout p; shot b; turn; shot c; shot d; foldout q"

test "a foldout with no place is still needed once every leaf has its images" with scenarios {
  with_tool(() => {
    fronts = "pickup e 1r; pickup f 2r; pickup g 3r"
    backs = "pickup h 1v; pickup i 2v; pickup j 3v"
    expect run_log("{lost_foldout}; {fronts}; {backs}").stdout.ends_with("""
      Pages that need another photograph:
        side   pages
        front  1 panel between the front cover and the back cover
        back   1 panel between the back cover and the front cover

      """)
  })
}

test "once a pickup names a panel, its other side is asked for by name" with scenarios {
  with_tool(() => {
    expect rows("{lost_foldout}; pickup e 1.fold1r", :needed)
      == "front 1r to 3r; back 1v; back 1.fold1v; back 2v to 3v"
  })
}

test "a slip that the other pass placed is only asked for by name" with scenarios {
  with_tool(() => {
    expect rows("leaves 3; shot a; slip s; shot b; turn; shot c; shot d; slip t; shot e", :needed)
      == "front 1r; front 1.slip1r; front 2r to 3r"
  })
}

test "a stretch doesn't ask for its retakes, or for the panels that are labeled" with scenarios {
  with_tool(() => {
    fronts = "shot a; slip s; shot b; mark b 2; foldout m; slip t; retake t2; slip u; shot c; "
      + "foldout p; shot d; mark d 5; shot e"
    backs = "shot f; shot g; mark g 5; shot h; slip v; shot i; mark i 2; foldout n; slip w; shot j"
    expect rows("leaves 6; {fronts}; turn; {backs}", :needed)
      == "front 3r to 4r; front 1 panel between leaf 2 and leaf 5; "
        + "front 2 slips between leaf 2 and leaf 5; "
        + "back 3v to 4v; back 1 slip between leaf 5 and leaf 2"
  })
}

test "a stretch with no leaf between its ends asks for slips and panels" with scenarios {
  with_tool(() => {
    fronts = "shot a; mark a 1; foldout p; shot b; foldout q; slip s; shot c"
    expect rows("leaves 2; {fronts}; mark c 2", :needed)
      == "front 1 panel between leaf 1 and leaf 2; front 1 slip between leaf 1 and leaf 2; "
        + "back 1v; back 1.fold1v; back 2v"
    expect rows("leaves 3; missing 2; {fronts}; mark c 3", :needed)
      == "front 1 panel between leaf 1 and leaf 3; front 1 slip between leaf 1 and leaf 3; "
        + "back 1v; back 1.fold1v; back 3v"
  })
}

test "a panel between two marked neighbors is asked for" with scenarios {
  with_tool(() => {
    log = "leaves 2; shot a; shot a2; foldout p; shot b; mark a 1; mark b 2; turn; shot c; shot d"
    expect rows(log, :disagreeing)
      == "fronts between leaf 1 and leaf 2 1 0; backs of the panels between leaf 2 and leaf 1 0 1"
    expect rows(log, :needed) == "front 1 panel between leaf 1 and leaf 2"
    expect rows("{log}; pickup x 1.fold1r", :needed) == "back 1.fold1v"
  })
}

test "a panel with no place may turn out to be a marked leaf's" with scenarios {
  with_tool(() => {
    log = "leaves 2; shot f1; shot f2; foldout p; shot again; mark again 2; "
      + "turn; shot b2; foldout q; shot b1; pickup x 1r; pickup y 2.fold1r"
    expect rows(log, :new_order) == "1 x b1; 2 again b2; 2.fold1 y q"
    expect rows(log, :disagreeing)
      == "fronts between the front cover and leaf 2 2 1; fronts of the foldout on leaf 2 0 1"
    expect rows(log, :needed) == "none"
  })
}

// This test and the next show README.md's limit for a marked leaf that was shot twice.
test "two stretches that meet at a marked leaf each count its panels" with scenarios {
  with_tool(() => {
    log = "leaves 2; shot f1; foldout p1; shot again; foldout p2; shot f2; shot twice; foldout r; "
      + "mark f1 1; mark f2 2; turn; shot b2; foldout s; shot b1; foldout q2; pickup x 2.fold1r"
    expect run_log(log).stdout == """
      Old reading order:
        leaf  front  back
        1     f1     -
        2     p1     -
        3     again  x
        4     p2     q2
        5     f2     b1
        6     twice  s
        7     r      b2

      New reading order:
        leaf     front  back
        1        f1     b1
        1.fold1  p1     q2
        2        f2     b2
        2.fold1  x      s

      Images with different names:
        image  old  new
        p1     2r   1.fold1r
        again  3r   -
        p2     4r   -
        f2     5r   2r
        twice  6r   -
        r      7r   -
        b2     7v   2v
        s      6v   2.fold1v
        b1     5v   1v
        q2     4v   1.fold1v
        x      3v   2.fold1r

      Replaced shots: none

      Shots with no label:
        image  shows
        again  front of a leaf
        p2     front of a panel
        twice  front of a leaf
        r      front of a panel

      Counts that disagree:
        where                                     counted  expected
        fronts between leaf 1 and leaf 2          1        0
        fronts between leaf 2 and the back cover  1        0
        fronts of the foldout on leaf 2           0        1

      Pages that need another photograph: none

      """

    mended = "{log}; amend again extra; amend twice extra"
    expect rows(mended, :new_order) == "1 f1 b1; 1.fold1 p1 -; 1.fold2 p2 -; 2 f2 b2; 2.fold1 x s"
    expect rows(mended, :needed) == "back 1.fold1v; back 1.fold2v"
  })
}

test "a marked leaf's panels keep their labels beside a panel with no place" with scenarios {
  with_tool(() => {
    log = "leaves 1; shot f1; foldout p1; shot again; foldout p2; mark again 1; "
      + "turn; shot b1; foldout q2"
    expect run_log(log).stdout == """
      Old reading order:
        leaf  front  back
        1     f1     -
        2     p1     -
        3     again  q2
        4     p2     b1

      New reading order:
        leaf     front  back
        1        again  b1
        1.fold1  p2     -

      Images with different names:
        image  old  new
        f1     1r   -
        p1     2r   -
        again  3r   1r
        p2     4r   1.fold1r
        b1     4v   1v
        q2     3v   -

      Replaced shots: none

      Shots with no label:
        image  shows
        f1     front of a leaf
        p1     front of a panel
        q2     back of a panel

      Counts that disagree:
        where                                                   counted  expected
        fronts between the front cover and leaf 1               1        0
        backs of the panels between leaf 1 and the front cover  1        2

      Pages that need another photograph:
        side   pages
        front  1 panel between the front cover and leaf 1
        back   1.fold1v

      """

    mended = "{log}; amend again extra; mark f1 1"
    expect rows(mended, :new_order) == "1 f1 b1; 1.fold1 p1 -; 1.fold2 p2 -"
    expect rows(mended, :needed) == "back 1.fold1v; back 1.fold2v"
  })
}

test "slips and panels with no place are listed as the pass met their stretches" with scenarios {
  with_tool(() => {
    log =
      "leaves 5; turn; slip a; shot b; foldout c; shot d; mark d 3; shot e; foldout f; foldout g"
    expect rows(log, :needed)
      == "front 1r to 5r; back 1v to 2v; back 4v to 5v; "
        + "back 1 panel between the back cover and leaf 3; "
        + "back 1 slip between the back cover and leaf 3; "
        + "back 2 panels between leaf 3 and the front cover"
  })
}

test "the latest shot of a page is chosen, be it a pickup or not" with scenarios {
  with_tool(() => {
    expect rows("leaves 1; shot a; pickup b 1r", :replaced) == "a 1r b"
    expect rows("leaves 1; pickup a 1r; shot b", :replaced) == "a 1r b"
    expect rows("leaves 1; shot a; pickup b 1r; retake c of a", :replaced) == "a 1r c; b 1r c"
  })
}

test "a pickup has to be of a page that the volume has room for" with scenarios {
  with_tool(() => {
    label = each("0r", "0.fold1r", "2v", "2.slip1r", "4r")
    expect_refusal(
      "leaves 3; missing 2; pickup a {label}",
      "there's a pickup for {label}, which isn't in the volume",
    )
    expect rows("pickup a 0.slip1r; pickup b 1v; leaves 1", :needed) == "front 1r; back 0.slip1v"
  })
}

test "an image can't have the name that's printed for no image" with scenarios {
  with_tool(() => {
    expect_refusal(
      "leaves 1; shot a; {each("shot -", "retake -", "slip -", "foldout -", "pickup - 1v")}",
      "line 3: an image can't be named -, which stands for no image",
    )
  })
}

test "a foldout or a slip can't guess which leaf it's at after a pickup" with scenarios {
  with_tool(() => {
    insert = each("foldout q", "slip q")
    expect_refusal(
      "leaves 2; shot a; shot b; turn; shot c; shot d; pickup p 2r; {insert}",
      "line 8: {after_pickup}",
    )
    expect_refusal(
      "leaves 2; shot a; pickup p 1r; retake r; {insert}; shot b",
      "line 5: {after_pickup}",
    )
    expect_refusal("leaves 2; pickup p 1r; {insert}", "line 3: {after_pickup}")
  })
}

test "a shot, a skip or the turn takes up the pass again after a pickup" with scenarios {
  with_tool(() => {
    fronts = "shot a; pickup p 1r; {each("shot b", "skip")}; foldout q; pickup r 2r"
    expect rows("leaves 2; {fronts}; turn; slip s; shot c; foldout t; shot d", :new_order)
      == "1 p d; 2 r c; 2.fold1 q t; 2.slip1 - s"
  })
}

test "a retake can't guess which image it replaces" with scenarios {
  with_tool(() => {
    expect_refusal(
      each("leaves 2; ; retake b", "shot a; skip; retake b", "shot a; turn; retake b"),
      "line 3: say which image this replaces, with `of EARLIER`",
    )
  })
}

test "a rejection brings back an earlier take, or asks for the page again" with scenarios {
  with_tool(() => {
    fronts = "shot a; retake a2; retake a3; shot b; shot c; reject c dark; retake c2"
    found = "reject a3 soft; reject e thumb   in view # lower corner; reject a3 out of focus"
    expect run_log("leaves 3; {fronts}; turn; shot d; shot e; shot f; {found}").stdout == """
      Old reading order:
        leaf  front  back
        1     a3     f
        2     b      e
        3     c2     d

      New reading order:
        leaf  front  back
        1     a2     f
        2     b      -
        3     c2     d

      Images with different names: none

      Replaced shots:
        image  page  replaced by
        a      1r    a2

      Shots set aside:
        image  page  why
        a3     1r    rejected: out of focus
        c      3r    rejected: dark
        e      2v    rejected: thumb in view

      Shots with no label: none

      Counts that disagree: none

      Pages that need another photograph:
        side  pages
        back  2v

      """
  })
}

test "a slip keeps its row with no image left, and leaves share one" with scenarios {
  with_tool(() => {
    log = "leaves 3; shot a; slip s; shot b; shot c; turn; shot d; shot e; slip t; shot f; "
      + "pickup p 1v; reject p wrong page; reject s glare; reject t glare; "
      + "reject b dark; reject c dark; reject d dark; reject e dark"
    expect rows(log, :new_order) == "1 a f; 1.slip1 - -; 2 to 3 - -"
    expect rows(log, :renamed)
      == "s 2r 1.slip1r; b 3r 2r; c 4r 3r; d 4v 3v; e 3v 2v; t 2v 1.slip1v; p 0v 1v"
    expect rows(log, :replaced) == "none"
    expect rows(log, :set_aside)
      == "s 1.slip1r rejected: glare; b 2r rejected: dark; c 3r rejected: dark; "
        + "d 3v rejected: dark; e 2v rejected: dark; t 1.slip1v rejected: glare; "
        + "p 1v rejected: wrong page"
    expect rows(log, :needed) == "front 1.slip1r; front 2r to 3r; back 1.slip1v; back 2v to 3v"
  })
}

test "a rejected pickup still names its slip or panel" with scenarios {
  with_tool(() => {
    sheet = each("1.slip1", "1.fold1")
    log = "leaves 1; shot a; turn; shot b; pickup p {sheet}r; reject p blurred"
    expect rows(log, :new_order) == "1 a b; {sheet} - -"
    expect rows(log, :needed) == "front {sheet}r; back {sheet}v"
  })
}

test "a rejected image keeps its mark, and is counted even with no label" with scenarios {
  with_tool(() => {
    log = "leaves 3; shot a; retake a2; slip s; shot b; mark b 3; "
      + "reject a2 blurred; reject s blurred; reject b blurred; turn; shot c; shot d; shot e"
    expect rows(log, :new_order) == "1 - e; 2 - d; 3 - c"
    expect rows(log, :replaced) == "none"
    expect rows(log, :set_aside)
      == "a2 - rejected: blurred; s - rejected: blurred; b 3r rejected: blurred"
    expect rows(log, :unlabeled) == "a front of a leaf"
    expect rows(log, :disagreeing)
      == "fronts between the front cover and leaf 3 1 2; "
        + "backs of the slips between leaf 3 and the front cover 0 1"
    expect rows(log, :needed) == "front 1r to 3r; front 1 slip between the front cover and leaf 3"
  })
}

test "an extra and its retakes aren't counted, and their marks are ignored" with scenarios {
  with_tool(() => {
    log = "leaves 3; shot a; shot b; mark b 2; foldout p; shot x; mark x 2; retake x2; foldout y; "
      + "shot c; turn; shot d; shot e; foldout q; shot f; "
      + "reject y creased; amend x2 extra; amend y extra; retake x3 of x"
    expect rows(log, :old_order) == "1 a -; 2 b x3; 3 p f; 4 x2 q; 5 y e; 6 c d"
    expect rows(log, :new_order) == "1 a f; 2 b e; 2.fold1 p q; 3 c d"
    expect rows(log, :renamed)
      == "p 3r 2.fold1r; x 4r -; x2 4r -; y 5r -; c 6r 3r; "
        + "d 6v 3v; e 5v 2v; q 4v 2.fold1v; f 3v 1v; x3 2v -"
    expect rows(log, :set_aside) == "x - extra; x2 - extra; y - extra; x3 - extra"
    for section in [Section.replaced, :unlabeled, :disagreeing, :needed] {
      expect rows(log, section) == "none"
    }
  })
}

test "the latest amendment of a line counts, whichever take it names" with scenarios {
  with_tool(() => {
    log = "leaves 2; shot a; shot s; shot b; slip p; retake p2; "
      + "turn; shot c; foldout q; slip t; shot d; amend s extra; amend p2 foldout; amend s slip"
    expect rows(log, :old_order) == "1 a d; 2 s t; 3 b q; 4 p2 c"
    expect rows(log, :new_order) == "1 a d; 1.slip1 s t; 2 b c; 2.fold1 p2 q"
    expect rows(log, :replaced) == "p 2.fold1r p2"
    expect rows(log, :needed) == "none"
    expect not run_log(log).stdout.contains(Section.set_aside.title)
  })
}

test "the corrected log decides whether a line is allowed where it stands" with scenarios {
  with_tool(() => {
    log = "leaves 2; shot a; slip b; foldout p; mark b 2; amend b shot; "
      + "turn; shot c; foldout q; shot d"
    expect rows(log, :new_order) == "1 a d; 2 b c; 2.fold1 p q"
    expect_refusal(
      "leaves 2; shot a; shot b; foldout p; turn; shot c; shot d; amend b slip",
      "line 4: a foldout has to follow its leaf, with no slip between them",
    )
    expect_refusal(
      "leaves 1; shot a; amend a slip; mark a 1",
      "line 4: only a `shot` or a retake of one can be marked",
    )
  })
}

test "an extra may follow a pickup, but doesn't take up the pass again" with scenarios {
  with_tool(() => {
    log = "leaves 1; shot a; pickup p 1r"
    expect rows("{log}; slip x; amend x extra", :set_aside) == "x - extra"
    expect_refusal("{log}; shot x; slip s; amend x extra", "line 5: {after_pickup}")
  })
}

test "a late skip adds a leaf, and doesn't change what a retake replaces" with scenarios {
  with_tool(() => {
    log = "leaves 4; shot a; slip s; shot c; skip after c; retake c2; "
      + "turn; shot d; shot e; shot f; slip t; shot g; skip before c2"
    expect rows(log, :old_order) == "-1 - g; 0 - t; 1 a f; 2 s e; 3 c2 d"
    expect rows(log, :new_order) == "1 a g; 1.slip1 s t; 2 - f; 3 c2 e; 4 - d"
    expect rows(log, :replaced) == "c 3r c2"
    expect rows(log, :needed) == "front 2r; front 4r"
  })
}

test "a late skip after a leaf leaves it its foldout" with scenarios {
  with_tool(() => {
    log = "leaves 3; shot f1; foldout p; shot f3; turn; shot b3; shot b2; shot b1; foldout q; "
      + "skip after f1"
    expect rows(log, :new_order) == "1 f1 b1; 1.fold1 p q; 2 - b2; 3 f3 b3"
    expect rows(log, :needed) == "front 2r"
  })
}

test "a late skip goes below a leaf's panels as the other corrections leave them" with scenarios {
  with_tool(() => {
    fronts = "shot f1; retake f1b; foldout p1; shot chart; shot p2; slip s; "
      + "shot f3; foldout p3; foldout p4"
    backs = "shot b4; foldout q4; shot b3; foldout q3; slip t; shot b1; foldout q2; foldout q1"
    found = "skip after f1b; amend chart extra; amend p2 foldout; skip after p3; skip after t"
    log = "leaves 4; {fronts}; turn; {backs}; {found}"
    expect rows(log, :new_order)
      == "1 f1b b1; 1.fold1 p1 q1; 1.fold2 p2 q2; 2 - -; 2.slip1 s t; "
        + "3 f3 b3; 3.fold1 p3 q3; 4 - b4; 4.fold1 p4 q4"
    expect rows(log, :disagreeing) == "none"
    expect rows(log, :needed) == "front 2r; front 4r; back 2v"

    // Another late skip ends the leaf's panels, so both missed leaves come before q.
    parted = "leaves 3; shot a; foldout p; foldout q; skip after a; "
      + each("skip after p", "skip before q")
    expect rows(parted, :new_order) == "1 a -; 1.fold1 p -; 2 to 3 - -; 3.fold1 q -"
  })
}

test "a late skip after a leaf doesn't take up the pass after a later pickup" with scenarios {
  with_tool(() => {
    expect_refusal(
      "leaves 2; shot a; foldout p; pickup x 1r; {each("slip s", "foldout q")}; skip after a",
      "line 5: {after_pickup}",
    )
  })
}

test "each late skip counts, even beside an extra" with scenarios {
  with_tool(() => {
    log = "leaves 4; shot a; shot x; shot b; amend x extra; skip after x; "
      + "skip {each("before", "after")} x"
    expect rows(log, :new_order) == "1 a -; 2 to 3 - -; 4 b -"
  })
}

test "a late skip gives a foldout its leaf, and takes up the pass after a pickup" with scenarios {
  with_tool(() => {
    log = "leaves 1; {each("", "pickup a 1r; reject a dark")}; foldout p; skip before p"
    expect rows(log, :new_order) == "1 - -; 1.fold1 p -"
  })
}

test "a mistake doesn't hide a correction from the lines above it" with scenarios {
  with_tool(() => {
    log = "leaves 1; slip s; foldout p; shot; {each("", "shot s", "turn; turn")}"
    expect_refusal("{log}; amend s shot", "line 4: expected `shot IMAGE`")
    expect_refusal(log, "line 3: a foldout has to follow its leaf, with no slip between them")
  })
}

test "a correction needs an earlier image, and only a rejection can name a pickup" with scenarios {
  with_tool(() => {
    log = "leaves 1; pickup p 1r; retake q"
    expect_refusal(
      "{log}; {each("reject a dark", "amend a slip", "skip before a")}; shot a",
      "line 4: there's no earlier image named a",
    )
    expect_refusal(
      "{log}; amend p pickup",
      "line 4: expected `amend IMAGE shot|slip|foldout|extra`",
    )
    expect_refusal(
      "{log}; {each("amend p shot", "amend q extra", "skip before p", "skip after q")}",
      "line 4: a pickup isn't part of a pass, so it can't be amended or have a late skip",
    )
  })
}

test "a kept image replaces its page's other takes, even the later ones" with scenarios {
  with_tool(() => {
    log = "leaves 2; shot a; retake a2; retake a3; shot b; turn; shot c; shot d"
    expect run_log("{log}; keep a  # the raking light was best; keep c").stdout == """
      Old reading order:
        leaf  front  back
        1     a3     d
        2     b      c

      New reading order:
        leaf  front  back
        1     a      d
        2     b      c

      Images with different names: none

      Replaced shots:
        image  page  replaced by
        a2     1r    a
        a3     1r    a

      Shots with no label: none

      Counts that disagree: none

      Pages that need another photograph: none

      """
  })
}

test "a later photograph or a later keep replaces a kept image" with scenarios {
  with_tool(() => {
    log = "leaves 2; shot a; retake a2; retake a3; shot b; retake b2; keep a; keep b; "
      + "turn; shot c; shot d; keep a2; retake b3 of b"
    expect rows(log, :old_order) == "0 - b3; 1 a3 d; 2 b2 c"
    expect rows(log, :new_order) == "1 a2 d; 2 b3 c"
    expect rows(log, :renamed) == "b3 0v 2r"
    expect rows(log, :replaced) == "a 1r a2; a3 1r a2; b 2r b3; b2 2r b3"
  })
}

test "a keep chooses among a page's panels and pickups too" with scenarios {
  with_tool(() => {
    log = "leaves 2; shot a; foldout f; retake f2; shot b; turn; shot c; shot d; foldout g; "
      + "pickup p 2r; pickup q 1v; pickup r 1v; keep f; keep b; keep q"
    expect rows(log, :old_order) == "-2 - r; -1 - q; 0 - p; 1 a g; 2 f2 d; 3 b c"
    expect rows(log, :new_order) == "1 a q; 1.fold1 f g; 2 b c"
    expect rows(log, :replaced) == "f2 1.fold1r f; d 1v q; p 2r b; r 1v q"
    expect rows(log, :needed) == "none"
  })
}

test "a kept image with no label replaces its other takes" with scenarios {
  with_tool(() => {
    log = "leaves 3; shot a; retake a2; shot b; keep a; turn; shot c; shot d; shot e"
    expect rows(log, :new_order) == "1 - e; 2 - d; 3 - c"
    expect rows(log, :replaced) == "a2 - a"
    expect rows(log, :unlabeled) == "a front of a leaf; b front of a leaf"
    expect rows(log, :disagreeing) == "fronts between the front cover and the back cover 2 3"
    expect rows(log, :needed) == "front 1r to 3r"
  })
}

test "a keep follows its image's last label, and doesn't move a plain retake" with scenarios {
  with_tool(() => {
    log = "leaves 3; shot a; shot s; retake s2; shot b; keep s; retake b2; "
      + "turn; shot c; shot d; slip t; shot e; amend s slip; skip before b"
    expect rows(log, :old_order) == "0 - e; 1 a t; 2 s2 d; 3 b2 c"
    expect rows(log, :new_order) == "1 a e; 1.slip1 s t; 2 - d; 3 b2 c"
    expect rows(log, :replaced) == "s2 1.slip1r s; b 3r b2"
    expect rows(log, :needed) == "front 2r"

    // The kept image moves away from the first pickup's page, and onto the second's.
    moved = "leaves 2; shot a; pickup p 1r; pickup q 2r; keep a; skip before a"
    expect rows(moved, :new_order) == "1 p -; 2 a -"
  })
}

test "a rejected or extra image isn't chosen, even if it's kept" with scenarios {
  with_tool(() => {
    log = "leaves 1; shot a; retake b; retake c; shot x; retake y"
    found = "reject a dark; amend x extra"
    both = each("keep a; keep x; {found}", "{found}; keep a; keep x")
    expect run_log("{log}; {both}") == run_log("{log}; {found}")
    expect rows("{log}; {both}", :new_order) == "1 c -"
  })
}

test "a rejection brings back the image that was kept before" with scenarios {
  with_tool(() => {
    log = "leaves 1; shot a; retake b; retake c; keep a"
    undone = each("keep b; reject b soft", "retake d; reject d soft")
    expect rows("{log}; {undone}", :new_order) == "1 a -"
  })
}

test "a keep needs one earlier image, and doesn't take up the pass again" with scenarios {
  with_tool(() => {
    expect_refusal("leaves 1; shot a; keep b; retake b", "line 3: there's no earlier image named b")
    expect_refusal(
      "leaves 1; shot a; retake b; {each("keep", "keep a b")}",
      "line 4: expected `keep IMAGE`",
    )
    expect_refusal(
      "leaves 2; shot a; shot b; pickup p 1r; keep b; {each("slip s", "foldout s")}",
      "line 6: {after_pickup}",
    )
    expect_refusal(
      "leaves 2; shot a; {each("skip", "turn")}; keep a; retake b",
      "line 5: say which image this replaces, with `of EARLIER`",
    )
  })
}

test "a mistake is reported with its line" with scenarios {
  with_tool(() => {
    expect_refusal("# MS 41; ; shot", "line 3: expected `shot IMAGE`")
    expect_refusal("turn; turn", "line 2: the volume has already been turned")
    expect_refusal("shot a", "the log has no `leaves COUNT` line")
    expect_refusal("shot a; slip a", "line 2: there's already an image named a")
    expect_refusal("shot a; retake b of b", "line 2: there's no earlier image named b")
  })
}

test "of two mistakes, the first is reported" with scenarios {
  with_tool(() => {
    wrong_in_itself = each("shot", "shot a", "retake b of c")
    expect_refusal(
      "slip a; mark a 1; {wrong_in_itself}",
      "line 2: only a `shot` or a retake of one can be marked",
    )
    expect run_log("slip a; {wrong_in_itself}; mark a 1").stderr.starts_with("leaves: line 2: ")
  })
}

test "marks, pickups and missing leaves are checked against the count last" with scenarios {
  with_tool(() => {
    expect_refusal(
      "leaves 1; shot a; {each("mark a 2", "pickup p 2r", "missing 2")}; shot",
      "line 4: expected `shot IMAGE`",
    )
  })
}

test "a comment can't swallow the lines after a bare carriage return" with scenarios {
  with_tool(() => {
    expect_refusal(
      "leaves 1; shot a # blurred\rretake b\rturn\rshot c\r",
      "line 2: the line has a line break other than LF or CR LF",
    )
  })
}

test "the log may be a file, which has to exist" with scenarios {
  with_tool(() => {
    expect run_command("log") == run_log("leaves 1; shot a")
    expect run_command("x")
      == CommandResult { exit_code: 2, stderr: "leaves: \"x\": no such file or folder\n" }
  })
}

test "a reader that goes away ends the tool with 141" with scenarios {
  with_tool(() => {
    process = start_command("log")
    process.close_output()
    expect process.wait_for_exit(1m) == 141
  })
}
