// Counts the slips and panels in a stretch that disagrees, where they have no names to go by.
part of inserts

// Some slips or panels in such a stretch. Its two leaves are in shooting order, and may be covers.
pub data Unnamed { from: Size, to: Size, kind: Insert, count: Size }

// Whether these are in a stretch that disagrees and starts at this stop.
pub spec fn Unnamed.is_after(self, start: Int, walk: Walk) -> Bool {
  walk.loses_count(start)
    and @from == walk.known_leaf(start)
    and @to == walk.known_leaf(walk.end(start + 1))
}

// Whether they're also all of their kind that the pass shot there.
spec fn Unnamed.is_all_after(self, start: Int, walk: Walk) -> Bool {
  @is_after(start, walk) and @count == walk.seen_in(start, @kind)
}

// How many panels and slips a pass shot in each stretch that disagrees, in shooting order.
pub fn unnamed(pass: Pass, leaves: CountedPass, volume: Volume) -> List<Unnamed> {
  spec walk = Walk { pass, side: leaves.side, volume }
  proved require leaves.follows(walk)
  claim are_unnamed(result, walk, walk.pass.last_stop + 1)

  var found = List<Unnamed>()
  for done, stretch in stretches.between(leaves.anchors) {
    invariant are_unnamed(found, walk, leaves.anchors[done].stop)

    prove walk.end(stretch.from.stop + 1) == stretch.to.stop
    if stretch.agrees() { continue }
    found.push(unnamed_in(pass, leaves, volume, stretch, :panel))
    found.push(unnamed_in(pass, leaves, volume, stretch, :slip))
  }

  found
}

// Whether the list has those of each stretch that starts before this stop, and no others.
spec fn are_unnamed(found: [Unnamed], walk: Walk, stop: Int) -> Bool {
  (every each in found {
    any start: Int { each.is_all_after(start, walk) }
  })
    and every start in 0..stop {
      every kind: Insert {
        if walk.loses_count(start) {
          any each in found { each.kind == kind and each.is_all_after(start, walk) }
        }
      }
    }
}

fn unnamed_in(
  pass: Pass,
  leaves: CountedPass,
  volume: Volume,
  stretch: Stretch,
  kind: Insert,
) -> Unnamed {
  spec walk = Walk { pass, side: leaves.side, volume }
  proved require leaves.follows(walk)
  proved require leaves.anchors.has(stretch.from) and leaves.anchors.has(stretch.to)
  claim result.kind == kind
    and result.from == walk.known_leaf(stretch.from.stop)
    and result.to == walk.known_leaf(stretch.to.stop)
  claim if walk.end(stretch.from.stop + 1) == stretch.to.stop {
    result.count == walk.seen_in(stretch.from.stop, kind)
  }

  Unnamed {
    from: volume.leaf_at(leaves.side, stretch.from.position),
    to: volume.leaf_at(leaves.side, stretch.to.position),
    kind,
    count: seen_in(pass, stretch, kind),
  }
}

// How many slips or panels the stretch is known to have. A panel with no place may belong to a
// marked leaf that was shot twice, so if there's one, the panels at both ends are counted too.
fn seen_in(pass: Pass, stretch: Stretch, kind: Insert) -> Size {
  if kind == :panel and shot_after(pass, stretch.from.stop + 1, stretch.to.stop, kind) == 0 {
    return 0
  }

  shot_between(pass, stretch.from.stop, stretch.to.stop, kind)
}

fn shot_between(pass: Pass, start: Size, end: Size, kind: Insert) -> Size {
  shot_after(pass, start, kind.range_end(end), kind)
}

fn shot_after(pass: Pass, first: Size, end: Size, kind: Insert) -> Size {
  claim result == counting.shot_after(pass, first, end, kind)

  var count: Size = 0
  for stop in first..end { count += pass.inserts.get((stop, kind)) else 0 }

  count
}
