// Counting the leaves, with skips, marks, missing leaves and corrections to the count.
import server/scenarios { run_command, write_file }
import ../main { rows, run_log, with_tool }

test "the new order keeps slips, foldouts and retakes out of the count" with scenarios {
  with_tool(() => {
    fronts = "shot a; slip b; shot c; foldout d; retake e of a; shot f"
    backs = "shot g; retake h; shot i; foldout j; slip k; shot l"
    expect rows("leaves 3; {fronts}; turn; {backs}", :new_order)
      == "1 e l; 1.slip1 b k; 2 c i; 2.fold1 d j; 3 f h"
  })
}

test "leaves with no images share a row" with scenarios {
  with_tool(() => {
    expect rows("leaves 5; skip; skip; slip a; skip; shot b; skip", :new_order)
      == "1 to 2 - -; 2.slip1 a -; 3 - -; 4 b -; 5 - -"
    expect rows("leaves 72057594037927935", :new_order) == "1 to 72057594037927935 - -"
    expect rows("leaves 0", :new_order) == "none"
  })
}

test "a missing leaf keeps its number, even if it's noticed at the end" with scenarios {
  with_tool(() => {
    log = "leaves 3; shot a; slip b; shot c; turn; shot d; slip e; shot f"
    expect rows(log, :new_order) == "1 to 3 - -"
    expect rows("{log}; missing 2", :new_order) == "1 a f; 1.slip1 b e; 2 (missing); 3 c d"
  })
}

test "the last count is the one that's used, even if it changes among the backs" with scenarios {
  with_tool(() => {
    log = "leaves 3; shot f1; slip s1; shot f3; shot f4; "
      + "turn; shot b4; leaves 5; shot b3; slip t1; shot b1; leaves 4; missing 2; "
    write_file("session.log", log.replace("; ", "\r\n"))
    expect run_command("session.log").stdout == """
      Old reading order:
        leaf  front  back
        1     f1     -
        2     s1     b1
        3     f3     t1
        4     f4     b4, b3

      New reading order:
        leaf     front      back
        1        f1         b1
        1.slip1  s1         t1
        2        (missing)
        3        f3         b3
        4        f4         b4

      Images with different names:
        image  old  new
        s1     2r   1.slip1r
        b3     4v   3v
        t1     3v   1.slip1v
        b1     2v   1v

      Replaced shots: none

      Shots with no label: none

      Counts that disagree: none

      Pages that need another photograph: none

      """
  })
}

test "marks narrow a disagreement down, and a later one corrects an earlier one" with scenarios {
  with_tool(() => {
    log = "leaves 5; shot a; shot b; shot c; shot d; shot e; turn; shot f; shot g; shot h; shot i"
    expect rows(log, :new_order) == "1 a -; 2 b -; 3 c -; 4 d -; 5 e -"
    expect rows("{log}; mark g 4", :new_order) == "1 a -; 2 b -; 3 c -; 4 d g; 5 e f"
    expect rows("{log}; mark g 4; mark h 2", :new_order) == "1 a i; 2 b h; 3 c -; 4 d g; 5 e f"
    expect rows("{log}; mark g 4; retake j of g; mark j 3", :new_order)
      == "1 a i; 2 b h; 3 c j; 4 d -; 5 e -"
  })
}

test "a mark that's out of order can be corrected, in a pass that isn't finished" with scenarios {
  with_tool(() => {
    log = "leaves 6; shot f1; shot f2; mark f2 5; shot f3; mark f3 3; mark f2 2"
    expect run_log(log).stdout == """
      Old reading order:
        leaf  front  back
        1     f1     -
        2     f2     -
        3     f3     -

      New reading order:
        leaf    front  back
        1       f1     -
        2       f2     -
        3       f3     -
        4 to 6  -      -

      Images with different names: none

      Replaced shots: none

      Shots with no label: none

      Counts that disagree:
        where                                             counted  expected
        fronts between leaf 3 and the back cover          0        3
        backs between the back cover and the front cover  0        6

      Pages that need another photograph:
        side   pages
        front  4r to 6r
        back   1v to 6v

      """
  })
}

test "shots that are replaced or have no label stay on record" with scenarios {
  with_tool(() => {
    log = "leaves 2; shot a; retake b; shot c; turn; shot d; retake e; slip f; retake g of a"
    expect rows(log, :replaced) == "a 1r g; b 1r g; d - e"
    expect rows(log, :unlabeled) == "e back of a leaf; f back of a slip"
  })
}

test "a skipped side needs a photograph, and a missing leaf doesn't" with scenarios {
  with_tool(() => {
    log = "leaves 5; missing 3; skip; skip; skip; shot a; turn; skip; shot b; shot c; shot d"
    expect rows(log, :needed) == "front 1r to 2r; front 4r; back 5v"
    expect rows(log, :disagreeing) == "none"
    expect rows("leaves 1; shot a; turn; shot b", :needed) == "none"
  })
}

test "each side in a stretch that disagrees needs a photograph" with scenarios {
  with_tool(() => {
    log = "leaves 4; shot a; mark a 1; shot b; turn; shot c; mark c 4; shot d; shot e; mark e 1"
    expect rows(log, :needed) == "front 2r to 4r; back 2v to 3v"
    expect rows(log, :disagreeing)
      == "fronts between leaf 1 and the back cover 1 3; backs between leaf 4 and leaf 1 1 2"
  })
}

test "an extra shot between two marks costs no page its image" with scenarios {
  with_tool(() => {
    log = "leaves 1; shot a; shot b; mark b 1; turn; shot c"
    expect rows(log, :needed) == "none"
    expect rows(log, :disagreeing) == "fronts between the front cover and leaf 1 1 0"
  })
}
