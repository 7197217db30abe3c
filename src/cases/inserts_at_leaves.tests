// Slips and panels that the two passes count differently at one leaf.
import server/scenarios
import ../main { rows, run_log, with_tool }

test "slips and panels that only one pass saw need their other sides" with scenarios {
  with_tool(() => {
    fronts = "shot a; foldout b; slip c; slip d"
    backs = "slip e; shot f; foldout g; foldout h; slip i"
    log = "leaves 1; {fronts}; turn; {backs}"
    expect rows(log, :needed)
      == "front 0.slip1r; front 1.fold1r; front 1.fold2r; back 1.slip1v; back 1.slip2v"
    expect rows(log, :disagreeing)
      == "fronts of the slips after the front cover 0 1; fronts of the foldout on leaf 1 1 2; "
        + "backs of the slips after leaf 1 1 2"
  })
}

test "a pass that saw too few slips at one place still labels its others" with scenarios {
  with_tool(() => {
    fronts = "slip s0; shot f1; foldout p1; foldout p2; slip s1; slip s2"
    backs = "slip t2; shot b1; foldout q2; foldout q1; slip t0"
    expect run_log("leaves 1; {fronts}; turn; {backs}").stdout == """
      Old reading order:
        leaf  front  back
        1     s0     -
        2     f1     t0
        3     p1     q1
        4     p2     q2
        5     s1     b1
        6     s2     t2

      New reading order:
        leaf     front  back
        0.slip1  s0     t0
        1        f1     b1
        1.fold1  p1     q1
        1.fold2  p2     q2
        1.slip1  s1     -
        1.slip2  s2     -

      Images with different names:
        image  old  new
        s0     1r   0.slip1r
        f1     2r   1r
        p1     3r   1.fold1r
        p2     4r   1.fold2r
        s1     5r   1.slip1r
        s2     6r   1.slip2r
        t2     6v   -
        b1     5v   1v
        q2     4v   1.fold2v
        q1     3v   1.fold1v
        t0     2v   0.slip1v

      Replaced shots: none

      Shots with no label:
        image  shows
        t2     back of a slip

      Counts that disagree:
        where                            counted  expected
        backs of the slips after leaf 1  1        2

      Pages that need another photograph:
        side  pages
        back  1.slip1v
        back  1.slip2v

      """
  })
}

test "seeing no slip or panel where the other pass saw one is a disagreement" with scenarios {
  with_tool(() => {
    expect rows("leaves 2; shot a; slip b; shot c; turn; slip d; shot e; shot f", :disagreeing)
      == "fronts of the slips after leaf 2 0 1; backs of the slips after leaf 1 0 1"
    expect rows("leaves 1; shot a; foldout b; turn; shot c", :disagreeing)
      == "backs of the foldout on leaf 1 0 1"
  })
}

test "a pass isn't said to have seen no slip or panel where it lost count" with scenarios {
  with_tool(() => {
    expect rows("leaves 2; shot a; foldout b; slip c; shot d; turn; shot e", :disagreeing)
      == "backs between the back cover and the front cover 1 2"
  })
}
