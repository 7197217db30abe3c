// Counts the slips and panels in a stretch that disagrees, where they have no names to go by.
import ./counting
import ./pages { Insert }
import ./session { Pass }
import ./stretches { Stretch }

// How many slips or panels the stretch is known to have. A panel with no place may belong to a
// marked leaf that was shot twice, so if there's one, the panels at both ends are counted too.
pub fn seen_in(pass: Pass, stretch: Stretch, kind: Insert) -> Size {
  if kind == :panel and shot_after(pass, stretch.from.stop + 1, stretch.to.stop, kind) == 0 {
    return 0
  }

  shot_between(pass, stretch, kind)
}

fn shot_between(pass: Pass, stretch: Stretch, kind: Insert) -> Size {
  shot_after(pass, stretch.from.stop, stretch.to.stop + Int(kind == :panel), kind)
}

fn shot_after(pass: Pass, first: Size, end: Size, kind: Insert) -> Size {
  claim result == counting.shot_after(pass, first, end, kind)

  var count: Size = 0
  for stop in first..end {
    invariant count == counting.shot_after(pass, first, stop, kind)

    count += pass.inserts.get((stop, kind)) else 0
  }

  count
}
