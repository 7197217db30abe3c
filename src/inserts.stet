// Counts the slips and panels in a stretch that disagrees, where they have no names to go by, and
// checks the other pass's against them.
import ./counting
import ./pages { Insert }
import ./session { Pass }
import ./stretches { Anchors, Stretch }

// Two positions between which a pass kept count of the leaves, but shot fewer slips or panels than
// the other, which lost count there.
pub data Shortage { from: Size, to: Size, kind: Insert, counted: Size, expected: Size }

// All of one pass's shortages.
pub type Shortages {
  pub readonly in_order: List<Shortage> = [],  // As the pass met them, panels before slips.
  places: Set<(Size, Insert)> = Set(),
}

pub fn Shortages.new(own: Pass, anchors: Anchors, other: Pass, others: Anchors) -> Shortages {
  far_cover = anchors[anchors.size - 1].position
  var found = Shortages {}
  for stretch in reverse stretches.between(others) {
    if stretch.agrees() { continue }
    from = far_cover - stretch.to.position
    to = far_cover - stretch.from.position
    start = stretches.counted_from(anchors, from, to) else continue
    for kind in Insert.all {
      counted = shot_between(own, start, start + to - from, kind)
      expected = seen_in(other, stretch, kind)
      if counted < expected { found.add(Shortage { from, to, kind, counted, expected }) }
    }
  }

  found
}

// Whether the slips or panels after this position are in a shortage.
pub fn Shortages.has(self, position: Size, kind: Insert) -> Bool { @places.has((position, kind)) }

fn Shortages.add(edit self, shortage: Shortage) {
  @in_order.push(shortage)
  for position in shortage.from..shortage.to + Int(shortage.kind == :panel) {
    _ = @places.add((position, shortage.kind))
  }
}

// How many slips or panels the stretch is known to have. A panel with no place may belong to a
// marked leaf that was shot twice, so if there's one, the panels at both ends are counted too.
pub fn seen_in(pass: Pass, stretch: Stretch, kind: Insert) -> Size {
  if kind == :panel and shot_after(pass, stretch.from.stop + 1, stretch.to.stop, kind) == 0 {
    return 0
  }

  shot_between(pass, stretch.from.stop, stretch.to.stop, kind)
}

fn shot_between(pass: Pass, start: Size, end: Size, kind: Insert) -> Size {
  shot_after(pass, start, end + Int(kind == :panel), kind)
}

fn shot_after(pass: Pass, first: Size, end: Size, kind: Insert) -> Size {
  claim result == counting.shot_after(pass, first, end, kind)

  var count: Size = 0
  for stop in first..end {
    invariant count == counting.shot_after(pass, first, stop, kind)

    count += pass.inserts.get((stop, kind)) else 0
  }

  count
}
