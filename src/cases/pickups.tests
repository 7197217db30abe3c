// Pages that are photographed out of order.
import server/scenarios
import ../main { after_pickup, expect_refusal, rows, with_tool }

test "pickups supply the pages that were needed, and move no others" with scenarios {
  with_tool(() => {
    log = "leaves 2; skip; slip a; pickup b 1r; shot c; turn; shot d"
    expect rows(log, :needed) == "back 1v; back 1.slip1v; back 2v"

    done = "{log}; pickup e 1v; pickup f 1.slip1v; pickup g 2v; retake h"
    expect rows(done, :needed) == "none"
    expect rows(done, :new_order) == "1 b e; 1.slip1 a f; 2 c h"
  })
}

test "the latest shot of a page is chosen, be it a pickup or not" with scenarios {
  with_tool(() => {
    expect rows("leaves 1; shot a; pickup b 1r", :replaced) == "a 1r b"
    expect rows("leaves 1; pickup a 1r; shot b", :replaced) == "a 1r b"
    expect rows("leaves 1; shot a; pickup b 1r; retake c of a", :replaced) == "a 1r c; b 1r c"
  })
}

test "a pickup has to be of a page that the volume has room for" with scenarios {
  with_tool(() => {
    label = each("0r", "0.fold1r", "2v", "2.slip1r", "4r")
    expect_refusal(
      "leaves 3; missing 2; pickup a {label}",
      "there's a pickup for {label}, which isn't in the volume",
    )
    expect rows("pickup a 0.slip1r; pickup b 1v; leaves 1", :needed) == "front 1r; back 0.slip1v"
  })
}

test "a foldout or a slip can't guess which leaf it's at after a pickup" with scenarios {
  with_tool(() => {
    insert = each("foldout q", "slip q")
    expect_refusal(
      "leaves 2; shot a; shot b; turn; shot c; shot d; pickup p 2r; {insert}",
      "line 8: {after_pickup}",
    )
    expect_refusal(
      "leaves 2; shot a; pickup p 1r; retake r; {insert}; shot b",
      "line 5: {after_pickup}",
    )
    expect_refusal("leaves 2; pickup p 1r; {insert}", "line 3: {after_pickup}")
  })
}

test "a shot, a skip or the turn takes up the pass again after a pickup" with scenarios {
  with_tool(() => {
    fronts = "shot a; pickup p 1r; {each("shot b", "skip")}; foldout q; pickup r 2r"
    expect rows("leaves 2; {fronts}; turn; slip s; shot c; foldout t; shot d", :new_order)
      == "1 p d; 2 r c; 2.fold1 q t; 2.slip1 - s"
  })
}
